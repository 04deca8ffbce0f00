// The simulated hardware, which holds every seedling from when it's fed in until it's collected.
import ./lots { Lot, Reading }
import ./trays { Tray }

pub type Machine {
  pub readonly trays: List<Tray> = [],  // In the order that they were fed in.
  pub readonly trays_fed: Int = 0,
}

pub fn Machine.new() -> Machine { Machine {} }

// Returns the new tray's number.
pub fn Machine.feed(edit self, lot: Lot, readings: [Reading?]) -> Int {
  require readings.size == lot.cell_count()

  @trays_fed += 1
  @trays.push(Tray(@trays_fed, lot, readings))
  @trays_fed
}
