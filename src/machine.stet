// The simulated hardware, which holds every seedling from when it's fed in until it's collected.
import ./lots { Lot, Reading, Seedling }
import ./trays { Tray }

pub type Job = grade | release

// A job, and the position in `Machine.trays` of the tray that it's done to.
pub data Action { slot: Int, job: Job }

pub type Machine {
  pub readonly trays: List<Tray> = [],  // In the order that they were fed in.
  pub readonly trays_fed: Int = 0,
  seedlings_fed: Int = 0,
  seedlings_collected: Int = 0,
  discards_collected: Int = 0,

  // Every tray as it came in, and as it went out.
  fed: ProofOnly<List<Tray>> = proof_only([]),
  collected: ProofOnly<List<Tray>> = proof_only([]),
}
  // No seedling is lost, duplicated or altered.
  claim every seedling: Seedling {
    copies_in(@fed, seedling) == copies_in(@trays, seedling) + copies_in(@collected, seedling)
  }

  claim @seedlings_fed
    == @trays.sum(tray => tray.seedling_count)
      + @trays.sum(tray => tray.discards.size)
      + @seedlings_collected
      + @discards_collected

spec fn copies_in(trays: [Tray], seedling: Seedling) -> Int {
  trays.sum(tray => tray.copies_of(seedling))
}

pub fn Machine.new() -> Machine { Machine {} }

// Returns the new tray's number.
pub fn Machine.feed(edit self, lot: Lot, readings: [Reading?]) -> Int {
  require readings.size == lot.cell_count()

  @trays_fed += 1
  tray = Tray(@trays_fed, lot, readings)
  @seedlings_fed += tray.seedling_count
  @fed = proof_only(@fed + [tray])
  @trays.push(tray)
  @trays_fed
}

// Removes the released tray that was fed in first.
pub fn Machine.collect(edit self) -> Tray? {
  claim (result is not none) == (old @trays).any(tray => tray.stage is :released(_))
  claim if result is some(tray) { tray.stage is :released(_) }

  slot = try @trays.find_where(tray => tray.stage is :released(_))
  tray = @trays.remove(slot)
  @seedlings_collected += tray.seedling_count
  @discards_collected += tray.discards.size
  @collected = proof_only(@collected + [tray])
  tray
}

// Where all the seedlings are that have ever been fed in.
pub data Totals { fed: Int, in_trays: Int, discarded: Int, collected: Int }

pub fn Machine.totals(self) -> Totals {
  claim result.fed == result.in_trays + result.discarded + result.collected

  Totals {
    fed: @seedlings_fed,
    in_trays: @trays.sum(tray => tray.seedling_count),
    discarded: @discards_collected + @trays.sum(tray => tray.discards.size),
    collected: @seedlings_collected,
  }
}

pub spec fn Machine.allows(self, action: Action) -> Bool {
  tray = @trays.get(action.slot) else return false
  match action.job {
    :grade => tray.stage is :ungraded
    :release => tray.is_on_bench()
  }
}

pub fn Machine.perform(edit self, action: Action) {
  proved require @allows(action)

  edit tray = @trays[action.slot]
  match action.job {
    :grade => tray.grade()
    :release => tray.release()
  }
}
