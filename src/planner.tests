import random
import ./pictures { lot_for, rows_of }

const four = Bar { grippers: 4, spacing: 1 }

fn drawn(picture: Str) -> Tray {
  Tray(1, lot_for(picture), rows_of(picture).flat_map(row => row))
}

test "the pick whose pattern matches the gaps is preferred" {
  pick = choose_pick(four, drawn("###./#.##"), drawn("####/.#.."))
  expect pick == Pick { position: Position { row: 1, column: 0 }, grippers: [0, 2, 3] }
  expect choose_stop(four, pick.grippers, drawn("####/.#..")) == Position { row: 1, column: 0 }
}

test "filling more gaps matters more than making fewer stops" {
  pick = choose_pick(four, drawn("#..#/###."), drawn(".##./#.##"))
  expect pick.position.row == 1 and pick.grippers.size == 3
}

test "grippers that have no gap to fill stay open" {
  pick = choose_pick(four, drawn("####"), drawn(".##."))
  expect pick == Pick { position: Position { row: 0, column: 0 }, grippers: [0, 3] }
}

test "spaced grippers only reach every other cell" {
  pick = choose_pick(Bar { grippers: 3, spacing: 2 }, drawn("####./#.#.#"), drawn("...../....."))
  expect pick == Pick { position: Position { row: 1, column: 0 }, grippers: [0, 1, 2] }
}

test "the longest bar reaches both ends of the widest tray" {
  bar = Bar { grippers: 2, spacing: 31 }
  expect choose_stop(bar, [1], drawn(".{"#".repeat(31)}")) == Position { row: 0, column: -31 }
  expect choose_stop(bar, [0], drawn("{"#".repeat(31)}.")) == Position { row: 0, column: 31 }
}

// The most of these grippers that can be over this symbol at once, found without the planner's
// code.
fn most_over(symbol: u8, picture: Str, bar: Bar, grippers: [Int]) -> Int {
  var most = 0
  for row in picture.split('/') {
    for start in -40..40 {
      most = max(most, grippers.count(gripper => row.get(start + gripper * bar.spacing) == symbol))
    }
  }

  most
}

fn random_picture(edit rng: random.Rng, rows: Int, columns: Int) -> Text {
  percent_full = rng.below(101)
  var picture = ""
  for cell in 0..rows * columns {
    if cell > 0 and cell % columns == 0 { picture.push('/') }
    picture.push(if rng.below(100) < percent_full { '#' } else { '.' })
  }

  picture
}

test "no pick fills more gaps, and no stop plants more of the load" (bar: Bar, seed: u32) {
  var rng = random.new(seed)
  rows = 1 + rng.below(4)
  columns = 1 + rng.below(32)
  donor_picture = random_picture(edit rng, rows, columns)
  target_picture = random_picture(edit rng, rows, columns)
  if not donor_picture.has('#') or not target_picture.has('.') { return }

  donor = drawn(donor_picture)
  target = drawn(target_picture)
  pick = choose_pick(bar, donor, target)
  largest_load = most_over('#', donor_picture, bar, List.filled_by(bar.grippers, i => i))
  expect pick.grippers.size == min(largest_load, target_picture.count("."))
  expect pick.grippers.all(
    gripper => bar.cell_under(gripper, pick.position, donor.lot) is some(cell)
      and donor.cells[cell] is not none
  )

  stop = choose_stop(bar, pick.grippers, target)
  planted = pick.grippers.count(
    gripper => bar.cell_under(gripper, stop, target.lot) is some(cell)
      and target.cells[cell] is none
  )
  expect planted == most_over('.', target_picture, bar, pick.grippers)
}
