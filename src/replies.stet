// Writes the lines of data that go in replies. On the wire, everything is numbered from 1.
import ./lots { Lot, Seedling }
import ./machine { Action, Machine }
import ./trays { Stage, Tray }

// Describes the action that the machine has just performed.
pub fn action_line(machine: Machine, action: Action) -> Text {
  tray = machine.trays[action.slot]
  match action.job {
    :grade => "GRADE {tray.number} kept={tray.seedling_count} discarded={tray.discards.size}\n"
    :release => "RELEASE {tray.number} {stage_word(tray.stage)}\n"
  }
}

pub fn tray_map(tray: Tray) -> Text {
  var lines = tray_line(tray)
  for row, cells in tray.cells.chunks(tray.lot.columns).list() {
    lines.add("ROW {row + 1}")
    for cell in cells {
      lines.add(if cell is some(seedling) { " {seedling_word(seedling)}" } else { " ." })
    }

    lines.add("\n")
  }

  for seedling in tray.discards {
    defect = tray.lot.defect_of(seedling.reading) else panic("only failures are discarded")
    cell = cell_word(tray.lot, seedling.origin.cell)
    lines.add("DISCARD {cell} {seedling_word(seedling)} {defect.name}\n")
  }

  lines
}

pub fn status(machine: Machine) -> Text {
  var lines = ""
  for tray in machine.trays { lines.add(tray_line(tray)) }

  totals = machine.totals()
  lines.add("SEEDLINGS fed={totals.fed} trays={totals.in_trays}")
  lines.add(" discarded={totals.discarded} collected={totals.collected}\n")
  lines
}

fn tray_line(tray: Tray) -> Text {
  stage = stage_word(tray.stage)
  "TRAY {tray.number} {tray.lot.name} {stage} {tray.seedling_count}/{tray.cells.size}\n"
}

fn stage_word(stage: Stage) -> Str {
  match stage {
    :ungraded => "ungraded"
    :waiting => "waiting"
    :released(outcome) => outcome.name
  }
}

fn cell_word(lot: Lot, cell: Int) -> Text { "r{cell / lot.columns + 1}c{cell % lot.columns + 1}" }

fn seedling_word(seedling: Seedling) -> Text {
  "{seedling.reading.species}:{seedling.reading.leaf_area}"
}
