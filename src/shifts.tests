// Drives a shift, which is one robot's work from its setup until it's empty. Each command goes to
// the real robot, and an auditor checks what that does.
import random
import ./auditor { Auditor }
import ./bar { Bar }
import ./lots { Lot }
import ./plain_schedule { PlainSchedule }
import ./protocol
import ./replies
import ./robot { Robot }
import ./schedule { Percent }

// Leaf areas are close to the grade, and about one seedling in six fails it.
pub fn random_tray(edit rng: random.Rng, lot: Lot) -> Text {
  percent_sown = rng.below(130)
  var description = ""
  for cell in 0..lot.rows * lot.columns {
    if cell > 0 and cell % lot.columns == 0 { description.add(" /") }
    species: Text = if rng.below(20) == 0 { "birch" } else { lot.species }
    leaf_area = lot.min_leaf_area - 1 + rng.below(8)
    description.add(if rng.below(100) < percent_sown { " {species}:{leaf_area}" } else { " ." })
  }

  description
}

pub type Shift { pub robot: Robot, pub readonly auditor: Auditor, lots: List<Lot> }

pub fn Shift.new(bar: Bar, sparse_percent: Percent, lots: [Lot]) -> Shift {
  var robot = Robot()
  robot.set_up(bar, sparse_percent)
  for lot in lots { robot.declare_lot(lot) }
  Shift { robot, auditor: Auditor { bar, schedule: PlainSchedule { sparse_percent } }, lots }
}

pub fn Shift.feed(edit self, lot: Lot, description: Str) {
  :feed(name, rows) = protocol.parse("TRAY {lot.name}{description}") else panic("it's a tray")
  @auditor.note_tray(@robot.feed(name, rows), lot, description)
}

pub fn Shift.fault(edit self, command: Str, number: Int) {
  :set_condition(gripper, condition) =
    protocol.parse("{command} {number}") else panic("it's a fault or a repair")
  @robot.set_condition(gripper, condition)
  @auditor.note_fault(command, number)
}

pub fn Shift.cull(edit self, number: Int, cell: Str) {
  :cull(tray, spot) = protocol.parse("CULL {number} {cell}") else panic("it's a cull")
  if @auditor.note_cull(number, cell) {
    @robot.cull(tray, spot)
  } else {
    expect @robot.cull(tray, spot) fails :cannot_cull
  }
}

// Returns whether the robot became idle or stalled.
pub fn Shift.run(edit self, max_steps: Int) -> Bool {
  for _ in 0..max_steps {
    match @robot.step() {
      :acted(event) => @auditor.note_event(replies.event_line(@robot.machine, event))
      :paused(pause) => {
        @auditor.note_pause(pause.name)
        return true
      }
    }
  }

  false
}

pub fn Shift.collect_all(edit self) {
  while @robot.collect() is some(tray) { @auditor.note_collection(replies.tray_map(tray)) }
  expect @auditor.released_numbers().is_empty()
}

pub fn Shift.finish(edit self, lot: Lot) {
  @robot.finish_lot(lot.name)
  @auditor.schedule.finished.add(lot.name)
}

// Feeds, steps, collects and finishes in a random order.
pub fn Shift.work(edit self, edit rng: random.Rng, commands: Int) {
  for _ in 0..commands {
    lot = @lots[rng.below(@lots.size)]
    match rng.below(40) {
      0..=17 => if @auditor.trays.size < 100 and not @auditor.schedule.finished.has(lot.name) {
        @feed(lot, random_tray(edit rng, lot))
      }
      18..=34 => _ = @run(max_steps: rng.below(20))
      35..=38 => @collect_all()
      else => @finish(lot)
    }

    expect replies.status(@robot.machine) == @auditor.status()
  }
}

// Works with faults and repairs between the steps, of one gripper or of the whole bar.
pub fn Shift.work_with_faults(edit self, edit rng: random.Rng, rounds: Int) {
  commands = ["BREAK", "SLIP", "REPAIR"]
  grippers = @auditor.bar.grippers
  for _ in 0..rounds {
    @work(edit rng, commands: 1)
    for _ in 0..rng.below(4) {
      command = commands[rng.below(commands.size)]
      if rng.below(8) == 0 {
        for number in 1..=grippers { @fault(command, number) }
      } else {
        @fault(command, 1 + rng.below(grippers))
      }

      _ = @run(max_steps: rng.below(3))
    }
  }

  // One gripper is enough to finish with.
  @fault("REPAIR", 1 + rng.below(grippers))
}

// Tries to cull from any tray that's in the robot: one cell, or about half of them.
pub fn Shift.inspect(edit self, edit rng: random.Rng) {
  numbers = @auditor.trays.keys()
  number = rng.choice(numbers) else return
  lot = @auditor.trays[number].lot
  for _ in 0..if rng.below(4) == 0 { lot.rows * lot.columns } else { 1 } {
    @cull(number, "r{1 + rng.below(lot.rows)}c{1 + rng.below(lot.columns)}")
  }

  expect replies.status(@robot.machine) == @auditor.status()
}

// Finishes every lot, empties the robot, and checks what each lot yielded.
pub fn Shift.close(edit self) {
  for lot in copy @lots { @finish(lot) }
  expect @run(max_steps: 5_000)
  @collect_all()
  expect @auditor.trays.is_empty() and @auditor.held.is_empty()
  expect replies.status(@robot.machine) == @auditor.status()

  for lot in @lots {
    good = @auditor.good_by_lot.get(lot.name) else 0
    outcomes = @auditor.outcomes_by_lot.get(lot.name) else []
    size = lot.rows * lot.columns
    expect outcomes.count(outcome => outcome == "complete") == good / size
    expect outcomes.count(outcome => outcome == "partial") == Int(good % size != 0)
  }
}
