// The simulated hardware, which holds every seedling from when it's fed in until it's collected.
import ./lots { Lot, Reading }
import ./trays { Tray }

pub type Job = grade | release

// A job, and the position in `Machine.trays` of the tray that it's done to.
pub data Action { slot: Int, job: Job }

pub type Machine {
  pub readonly trays: List<Tray> = [],  // In the order that they were fed in.
  pub readonly trays_fed: Int = 0,
}

pub fn Machine.new() -> Machine { Machine {} }

// Returns the new tray's number.
pub fn Machine.feed(edit self, lot: Lot, readings: [Reading?]) -> Int {
  require readings.size == lot.cell_count()

  @trays_fed += 1
  @trays.push(Tray(@trays_fed, lot, readings))
  @trays_fed
}

// Removes the released tray that was fed in first.
pub fn Machine.collect(edit self) -> Tray? {
  claim (result is not none) == (old @trays).any(tray => tray.stage is :released(_))
  claim if result is some(tray) { tray.stage is :released(_) }

  slot = try @trays.find_where(tray => tray.stage is :released(_))
  @trays.remove(slot)
}

pub spec fn Machine.allows(self, action: Action) -> Bool {
  tray = @trays.get(action.slot) else return false
  match action.job {
    :grade => tray.stage is :ungraded
    :release => tray.is_on_bench()
  }
}

pub fn Machine.perform(edit self, action: Action) {
  proved require @allows(action)

  edit tray = @trays[action.slot]
  match action.job {
    :grade => tray.grade()
    :release => tray.release()
  }
}
