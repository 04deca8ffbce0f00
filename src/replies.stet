// Writes the lines of data that go in replies. On the wire, everything is numbered from 1.
import ./lots { Lot, Seedling }
import ./machine { Event, Machine, Transfer }
import ./trays { Cause, Stage, Tray }

// Describes what the machine has just done.
pub fn event_line(machine: Machine, event: Event) -> Text {
  tray = machine.trays[event.action.slot]
  match event.action.job {
    :grade => "GRADE {tray.number} kept={tray.seedling_count} discarded={tray.discards.size}\n"
    :make_donor(reason) => "DONOR {tray.number} {reason.name}\n"
    :requeue => "REQUEUE {tray.number}\n"
    :pick(_) => "PICK {tray.number} {transfer_words(tray.lot, event.transfers)}\n"
    :plant(_) => "PLANT {tray.number} {transfer_words(tray.lot, event.transfers)}\n"
    :drop => "DROP {tray.number} {transfer_words(tray.lot, event.transfers)}\n"
    :release => "RELEASE {tray.number} {stage_word(tray.stage)}\n"
  }
}

fn transfer_words(lot: Lot, transfers: [Transfer]) -> Text {
  transfers.map(transfer => "g{transfer.gripper + 1}={cell_word(lot, transfer.cell)}").join(" ")
}

pub fn tray_map(tray: Tray) -> Text {
  var lines = tray_line(tray)
  for row in 0..tray.lot.rows {
    lines.add("ROW {row + 1}")
    for column in 0..tray.lot.columns {
      lines.add(" {contents_word(tray, row * tray.lot.columns + column)}")
    }

    lines.add("\n")
  }

  for discard in tray.discards {
    cell = cell_word(tray.lot, discard.cell)
    seedling = word_on_map(tray.lot, discard.seedling)
    lines.add("DISCARD {cell} {seedling} {cause_word(discard.cause)}\n")
  }

  lines
}

pub fn status(machine: Machine) -> Text {
  var lines = ""
  for tray in machine.trays { lines.add(tray_line(tray)) }

  for gripper, held in machine.grippers {
    picked = held else continue
    lines.add("GRIPPER {gripper + 1} {moved_seedling_word(machine.held_lot(), picked.seedling)}\n")
  }

  for gripper, condition in machine.conditions {
    if condition is not :working { lines.add("FAULT {gripper + 1} {condition.name}\n") }
  }

  totals = machine.totals()
  lines.add("SEEDLINGS fed={totals.fed} trays={totals.in_trays} grippers={totals.in_grippers}")
  lines.add(" discarded={totals.discarded} collected={totals.collected}\n")
  lines
}

fn tray_line(tray: Tray) -> Text {
  stage = stage_word(tray.stage)
  "TRAY {tray.number} {tray.lot.name} {stage} {tray.seedling_count}/{tray.cells.size}\n"
}

fn stage_word(stage: Stage) -> Str {
  match stage {
    :ungraded => "ungraded"
    :waiting => "waiting"
    :donor => "donor"
    :released(outcome) => outcome.name
  }
}

fn cause_word(cause: Cause) -> Str {
  match cause {
    :blown_out(defect) => defect.name
    :dropped => "dropped"
    :culled => "culled"
  }
}

fn cell_word(lot: Lot, cell: Int) -> Text { "r{cell / lot.columns + 1}c{cell % lot.columns + 1}" }

fn contents_word(tray: Tray, cell: Int) -> Text {
  seedling = tray.cells[cell] else return "."
  word_on_map(tray.lot, seedling)
}

// A map only gives the origin of a seedling that has been moved.
fn word_on_map(lot: Lot, seedling: Seedling) -> Text {
  if seedling.has_moved { moved_seedling_word(lot, seedling) } else { seedling_word(seedling) }
}

fn moved_seedling_word(lot: Lot, seedling: Seedling) -> Text {
  "{seedling_word(seedling)}@t{seedling.origin_tray}{cell_word(lot, seedling.origin_cell)}"
}

fn seedling_word(seedling: Seedling) -> Text {
  "{seedling.reading.species}:{seedling.reading.leaf_area}"
}
