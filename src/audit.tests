// Runs shifts past the auditor. Most of the checks are its own, so a test here only has to set up
// a shift, work it and close it. shifts.tests drives the robot, and auditor.tests has the checks.
import random
import ./bar { Bar }
import ./lots { Lot, Name, Side }
import ./schedule { Percent }
import ./shifts { Shift, random_tray }

fn pine_lot(name: Name, rows: Side, columns: Side) -> Lot {
  Lot { name, species: "pine", min_leaf_area: 300, rows, columns }
}

const wide_lot = pine_lot("wide", rows: 1, columns: 32)

// They share one random shape, so they differ only in their names.
fn small_lots(edit rng: random.Rng, names: [Name]) -> List<Lot> {
  rows = 1 + rng.below(3)
  columns = 1 + rng.below(8)
  names.map(name => pine_lot(name, rows, columns))
}

test "a shift in any order passes the audit" (bar: Bar, sparse_percent: Percent, seed: u32) {
  var rng = random.new(seed)
  fir = Lot { ..wide_lot, species: "fir", min_leaf_area: 1 }
  var shift = Shift(bar, sparse_percent, small_lots(edit rng, ["north", "south"]) + [fir])
  shift.work(edit rng, commands: 60)
  shift.close()
}

test "a shift of tall trays passes the audit" (bar: Bar, sparse_percent: Percent, seed: u32) {
  var rng = random.new(seed)
  tall = pine_lot("tall", rows: 4 + rng.below(29), columns: 1 + rng.below(4))
  var shift = Shift(bar, sparse_percent, [tall, pine_lot("tallest", rows: 32, columns: 2)])
  shift.work(edit rng, commands: 20)
  shift.close()
}

test "a shift that fills the robot passes the audit" (sparse_percent: Percent, seed: u32) {
  set_time_limit(120s)
  var rng = random.new(seed)
  lots = List.filled_by(50, i => pine_lot("L{i}", rows: 1, columns: 8))
  var shift = Shift(Bar { grippers: 4, spacing: 1 }, sparse_percent, lots)

  // With two trays each, no lot is crowded by itself. Grading leaves none of them full or empty.
  for lot in lots + lots {
    good = 1 + rng.below(7)
    shift.feed(lot, " pine:300".repeat(good) + " .".repeat(8 - good))
  }

  expect shift.run(max_steps: 5_000)
  expect not shift.auditor.released_numbers().is_empty()
  shift.work(edit rng, commands: 20)
  shift.close()
}

test "a shift of the largest trays passes the audit" {
  largest = pine_lot("largest", rows: 32, columns: 32)
  var rng = random.new(1), shift = Shift(Bar { grippers: 4, spacing: 1 }, 50, [largest])
  for _ in 0..3 { shift.feed(largest, random_tray(edit rng, largest)) }
  shift.close()
}

test "a shift with faults passes the audit" (bar: Bar, sparse_percent: Percent, seed: u32) {
  var rng = random.new(seed)
  var shift = Shift(bar, sparse_percent, small_lots(edit rng, ["north", "south"]) + [wide_lot])
  shift.work_with_faults(edit rng, rounds: 60)
  shift.close()
}

// Random faults seldom meet a seedling on its second move, so this aims a slip at each of those.
test "a shift that drops seedlings on their second move passes the audit" {
  lot = pine_lot("north", rows: 2, columns: 4)
  var shift = Shift(Bar { grippers: each(1..=4), spacing: 1 }, 25, [lot]), slips = 0

  // The first two trays are merged, and the result then gives all that it has to the others.
  shift.feed(lot, " pine:301 . . . / . . . pine:302")
  shift.feed(lot, " . pine:303 pine:304 . / . pine:305 . .")
  expect shift.run(max_steps: 100)
  for _ in 0..5 {
    shift.feed(lot, " pine:300 . pine:300 pine:300 / pine:300 pine:300 pine:300 pine:300")
  }

  while not shift.run(max_steps: 1) {
    for gripper, label in copy shift.auditor.held {
      if label.contains("@t1r") and shift.auditor.picked_from == 2 {
        shift.fault("SLIP", gripper)
        slips += 1
      }
    }
  }

  expect slips == 2
  shift.close()
}

test "a full robot that stalls passes the audit" {
  lots = List.filled_by(50, i => pine_lot("L{i}", rows: 1, columns: 4))
  var rng = random.new(1), shift = Shift(Bar { grippers: 2, spacing: 1 }, 50, lots)
  for lot in lots + lots { shift.feed(lot, " pine:300 pine:300 pine:300 .") }
  for number in 1..=2 { shift.fault("BREAK", number) }

  expect shift.run(max_steps: 5_000)
  expect shift.robot.step() is :paused(:stalled) and shift.auditor.released_numbers().is_empty()
  shift.fault("REPAIR", 2)
  shift.work_with_faults(edit rng, rounds: 40)
  shift.close()
}

test "a shift with culls and faults passes the audit" (
  bar: Bar,
  sparse_percent: Percent,
  seed: u32,
) {
  var rng = random.new(seed)
  var shift = Shift(bar, sparse_percent, small_lots(edit rng, ["north"]) + [wide_lot])
  for _ in 0..40 {
    shift.work_with_faults(edit rng, rounds: 1)
    shift.inspect(edit rng)
  }

  shift.close()
}

// Trays that are about equally full change places with a cull or two. So trips turn, and donors go
// back to wait.
test "a shift that's inspected after each action passes the audit" (bar: Bar, seed: u32) {
  var rng = random.new(seed)
  lot = pine_lot("north", rows: 2, columns: 6)
  var shift = Shift(bar, 50, [lot])
  for _ in 0..2 + rng.below(3) {
    var cells = List.filled_by(12, cell => if cell < 7 { " pine:300" } else { " ." })
    rng.shuffle(edit cells)
    shift.feed(lot, cells.chunks(6).map(row => row.join("")).join(" /"))
  }

  shift.finish(lot)
  while not shift.run(max_steps: 1) { shift.inspect(edit rng) }
  shift.close()
}

// Random culls seldom send a seedling back to its first cell, so these are aimed to.
test "a shift that drops a seedling that's back in its first cell passes the audit" {
  lot = pine_lot("north", rows: 1, columns: 6)
  var shift = Shift(Bar { grippers: 1, spacing: 1 }, 50, [lot])
  shift.feed(lot, " . . pine:300 pine:301 pine:302 pine:303")
  shift.feed(lot, " pine:304 pine:305 pine:306 . . .")
  _ = shift.run(max_steps: 5)
  expect shift.auditor.trays[1].labels["r1c1"] == "pine:304@t2r1c1"
  for column in 3..=6 { shift.cull(1, "r1c{column}") }

  // Two more trays crowd the lot, so the first gives back what it was given.
  shift.feed(lot, " pine:300 . . . . .")
  shift.feed(lot, " pine:300 . . . . .")
  _ = shift.run(max_steps: 6)
  expect shift.auditor.trays[2].labels["r1c1"] == "pine:304@t2r1c1"

  // Then the second is the donor again.
  for tray in 3..=4 { shift.cull(tray, "r1c1") }
  shift.feed(lot, " pine:300 pine:300 pine:300 pine:300 pine:300 .")
  shift.fault("SLIP", 1)
  expect shift.run(max_steps: 100)
  expect shift.auditor.trays[2].discard_lines == ["DISCARD r1c1 pine:304@t2r1c1 dropped\n"]
  shift.close()
}
