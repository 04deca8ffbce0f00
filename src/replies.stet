// Writes the lines of data that go in replies. On the wire, everything is numbered from 1.
import ./lots { Seedling }
import ./trays { Tray }

pub fn tray_map(tray: Tray) -> Text {
  var lines = tray_line(tray)
  for row, cells in tray.cells.chunks(tray.lot.columns).list() {
    lines.add("ROW {row + 1}")
    for cell in cells {
      lines.add(if cell is some(seedling) { " {seedling_word(seedling)}" } else { " ." })
    }

    lines.add("\n")
  }

  lines
}

fn tray_line(tray: Tray) -> Text {
  "TRAY {tray.number} {tray.lot.name} {tray.stage.name} {tray.seedling_count}/{tray.cells.size}\n"
}

fn seedling_word(seedling: Seedling) -> Text {
  "{seedling.reading.species}:{seedling.reading.leaf_area}"
}
