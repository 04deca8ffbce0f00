import random
import ./pictures { lot_for, rows_of }
import ./plain_planner { PlainTrip, Visit, all_grippers, plain_stops, plain_trip, planted }

const four = Bar { grippers: 4, spacing: 1 }

fn drawn(picture: Str) -> Tray {
  Tray(1, lot_for(picture), rows_of(picture).flat_map(row => row))
}

test "the pick whose pattern matches the gaps is preferred" {
  pick = choose_pick(four, all_grippers(four), drawn("###./#.##"), drawn("####/.#.."))
  expect pick == Pick { position: Position { row: 1, column: 0 }, grippers: [0, 2, 3] }
  expect choose_stop(four, pick.grippers, drawn("####/.#..")) == Position { row: 1, column: 0 }
}

test "filling more gaps matters more than making fewer stops" {
  pick = choose_pick(four, all_grippers(four), drawn("#..#/###."), drawn(".##./#.##"))
  expect pick.position.row == 1 and pick.grippers.size == 3
}

test "grippers that have no gap to fill stay open" {
  pick = choose_pick(four, all_grippers(four), drawn("####"), drawn(".##."))
  expect pick == Pick { position: Position { row: 0, column: 0 }, grippers: [0, 3] }
}

test "spaced grippers only reach every other cell" {
  bar = Bar { grippers: 3, spacing: 2 }
  pick = choose_pick(bar, all_grippers(bar), drawn("####./#.#.#"), drawn("...../....."))
  expect pick == Pick { position: Position { row: 1, column: 0 }, grippers: [0, 1, 2] }
}

test "the longest bar reaches both ends of the widest tray" {
  bar = Bar { grippers: 2, spacing: 31 }
  expect choose_stop(bar, [1], drawn(".{"#".repeat(31)}")) == Position { row: 0, column: -31 }
  expect choose_stop(bar, [0], drawn("{"#".repeat(31)}.")) == Position { row: 0, column: 31 }
}

// The most of these grippers that can be over this symbol at once, found without the planner's
// code.
fn most_over(symbol: u8, picture: Str, bar: Bar, grippers: [Int]) -> Int {
  var most = 0
  for row in picture.split('/') {
    for start in -40..40 {
      most = max(most, grippers.count(gripper => row.get(start + gripper * bar.spacing) == symbol))
    }
  }

  most
}

fn random_picture(edit rng: random.Rng, rows: Int, columns: Int) -> Text {
  percent_full = rng.below(101)
  var picture = ""
  for cell in 0..rows * columns {
    if cell > 0 and cell % columns == 0 { picture.push('/') }
    picture.push(if rng.below(100) < percent_full { '#' } else { '.' })
  }

  picture
}

test "no pick fills more gaps, and no stop plants more of the load" (bar: Bar, seed: u32) {
  var rng = random.new(seed)
  rows = 1 + rng.below(4)
  columns = 1 + rng.below(32)
  donor_picture = random_picture(edit rng, rows, columns)
  target_picture = random_picture(edit rng, rows, columns)
  if not donor_picture.has('#') or not target_picture.has('.') { return }

  donor = drawn(donor_picture)
  target = drawn(target_picture)
  pick = choose_pick(bar, all_grippers(bar), donor, target)
  largest_load = most_over('#', donor_picture, bar, List.filled_by(bar.grippers, i => i))
  expect pick.grippers.size == min(largest_load, target_picture.count("."))
  expect pick.grippers.all(
    gripper => bar.cell_under(gripper, pick.position, donor.lot) is some(cell)
      and donor.cells[cell] is not none
  )

  stop = choose_stop(bar, pick.grippers, target)
  planted = pick.grippers.count(
    gripper => bar.cell_under(gripper, stop, target.lot) is some(cell)
      and target.cells[cell] is none
  )
  expect planted == most_over('.', target_picture, bar, pick.grippers)
}

// Makes a trip as the robot does, which chooses each stop afresh.
fn real_trip(bar: Bar, unbroken: [Int], donor: Str, target: Str) -> PlainTrip {
  pick = choose_pick(bar, unbroken, drawn(donor), drawn(target))
  var held = copy pick.grippers, picture: Text = target, stops = List<Visit>()
  while not held.is_empty() {
    tray = drawn(picture)
    position = choose_stop(bar, held, tray)
    grippers = held.filter(
      gripper => bar.cell_under(gripper, position, tray.lot) is some(cell)
        and tray.cells[cell] is none
    )
    expect not grippers.is_empty()

    stop = Visit { row: position.row, column: position.column, grippers }
    held.retain(gripper => not grippers.has(gripper))
    picture = planted(picture, bar, stop)
    stops.push(stop)
  }

  PlainTrip {
    pick: Visit { row: pick.position.row, column: pick.position.column, grippers: pick.grippers },
    stops,
  }
}

fn expect_plain_trip(bar: Bar, unbroken: [Int], donor: Str, target: Str) {
  expect real_trip(bar, unbroken, donor, target) == plain_trip(bar, unbroken, donor, target)
}

// Small trays often have fewer gaps than there are grippers, and many picks that tie.
test "no whole load that fills as many gaps takes fewer stops" (seed: u32) {
  var rng = random.new(seed)
  for _ in 0..5 {
    bar = Bar { grippers: 2 + rng.below(7), spacing: 1 + rng.below(2) }
    rows = 1 + rng.below(3)
    columns = 4 + rng.below(9)
    donor = random_picture(edit rng, rows, columns)
    target = random_picture(edit rng, rows, columns)
    if not donor.has('#') or not target.has('.') { continue }
    expect_plain_trip(bar, all_grippers(bar), donor, target)
  }
}

test "any bar makes the plain planner's trip over the widest tray" (bar: Bar, seed: u32) {
  var rng = random.new(seed)
  donor = random_picture(edit rng, 1, 32)
  target = random_picture(edit rng, 1, 32)
  if not donor.has('#') or not target.has('.') { return }
  expect_plain_trip(bar, all_grippers(bar), donor, target)
}

test "a bar with grippers missing makes the plain planner's trip" (bar: Bar, seed: u32) {
  var rng = random.new(seed)
  unbroken = all_grippers(bar).filter(_ => rng.below(2) == 0)
  rows = 1 + rng.below(3)
  columns = 1 + rng.below(32)
  donor = random_picture(edit rng, rows, columns)
  target = random_picture(edit rng, rows, columns)
  if unbroken.is_empty() or not donor.has('#') or not target.has('.') { return }
  expect_plain_trip(bar, unbroken, donor, target)
}

// These two are the limits that README.md admits to.
test "a load with seedlings to spare isn't tried with other grippers left open" {
  bar = Bar { grippers: 8, spacing: 1 }
  target = "##.####.#/####..##."
  trip = real_trip(bar, all_grippers(bar), "#####..#./##.#.#...", target)
  expect trip.pick == Visit { row: 0, column: -3, grippers: [3, 4, 5, 6, 7] }
  expect trip.stops.size == 3
  expect plain_stops(bar, [0, 1, 2, 4, 7], target).size == 2
}

test "a stop plants all it can, even if planting less would save one" {
  // Planting grippers 2 and 4 in the first row would leave just one more stop.
  trip = real_trip(Bar { grippers: 5, spacing: 1 }, [0, 1, 2, 3, 4], "#####/.....", "##.#./#..#.")
  expect trip.stops.map(stop => stop.grippers) == [[1, 2, 4], [3], [0]]
}
