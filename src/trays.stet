// One tray. Other modules can't write its fields, so its claims hold for every tray there is.
import ./lots { Lot, Place, Reading, Seedling }

pub type Stage =
  | ungraded  // It's as it was fed in.

pub type Tray {
  pub readonly number: Int,
  pub readonly lot: Lot,
  pub readonly stage: Stage,
  pub readonly cells: List<Seedling?>,
  pub readonly seedling_count: Int,
}
  claim @cells.size == @lot.cell_count()
  claim @seedling_count == @cells.count(cell => cell is not none)

  // A tray only holds seedlings of its own lot.
  claim every cell in @cells {
    if cell is some(seedling) { seedling.lot == @lot.name }
  }

pub fn Tray.new(number: Int, lot: Lot, readings: [Reading?]) -> Tray {
  require readings.size == lot.cell_count()
  claim result.number == number and result.lot == lot and result.stage is :ungraded

  // Each cell holds just what was described, and is its seedling's origin.
  claim every at, cell in result.cells {
    match cell {
      some(seedling) => readings[at] == seedling.reading
        and seedling.origin == Place { tray: number, cell: at }
      none => readings[at] is none
    }
  }

  cells = List.filled_by(readings.size, cell => readings[cell].map(reading => Seedling {
    lot: lot.name,
    reading,
    origin: Place { tray: number, cell },
  }))

  seedling_count = cells.count(cell => cell is not none)
  Tray { number, lot, stage: :ungraded, cells, seedling_count }
}
