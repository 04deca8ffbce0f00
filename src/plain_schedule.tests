// A slow, plain version of the schedule, written from README.md and NOTES.md. It only knows what a
// client does, and shares no code with the real one.

// A tray that hasn't been collected, as STATUS would list it.
pub data ListedTray { number: Int, lot: Text, stage: Text, seedlings: Int, cells: Int }

pub data PlainSchedule { sparse_percent: Int, finished: Set<Text> = Set() }

pub data Decision { words: Text, tray_to_fill: Int? = none }  // The words begin the event's line.

// What a robot with empty grippers should do next, or none if there's nothing that it can do.
pub fn PlainSchedule.decide(self, trays: [ListedTray], can_pick: Bool) -> Decision? {
  oldest_first = trays.sorted_by(tray => tray.number)
  bench = oldest_first.filter(tray => tray.stage is "waiting" | "donor")
  for tray in bench {
    if tray.seedlings == tray.cells { return Decision { words: "RELEASE {tray.number} complete" } }
    if tray.seedlings == 0 { return Decision { words: "RELEASE {tray.number} empty" } }
  }

  for tray in oldest_first {
    if tray.stage == "ungraded" { return Decision { words: "GRADE {tray.number}" } }
  }

  for tray in bench {
    same_lot = bench.filter(other => other.lot == tray.lot)
    is_crowded = same_lot.size >= 4 or bench.size == 100
    decision = @decide_for_lot(same_lot, is_crowded) else continue
    if can_pick or not decision.words.starts_with("PICK") { return decision }
  }

  none
}

// Each stop goes to the lot's fullest waiting tray, even in the middle of a trip.
pub fn tray_for_stop(trays: [ListedTray], lot: Str) -> Int {
  waiting = trays.filter(tray => tray.lot == lot and tray.stage == "waiting")
  waiting.min_by(tray => (-tray.seedlings, tray.number))?.number else panic("a load has no tray")
}

fn PlainSchedule.decide_for_lot(self, bench: [ListedTray], is_crowded: Bool) -> Decision? {
  is_finished = @finished.has(bench[0].lot)
  if is_finished and bench is [last] { return Decision { words: "RELEASE {last.number} partial" } }

  waiting = bench.filter(tray => tray.stage == "waiting")
  fullest = try waiting.min_by(tray => (-tray.seedlings, tray.number))
  may_wait = not is_finished and not is_crowded
  is_held_back = may_wait and @is_sparse(fullest)

  if bench.first_where(tray => tray.stage == "donor") is some(donor) {
    if waiting.all(tray => tray.seedlings < donor.seedlings) {
      return Decision { words: "REQUEUE {donor.number}" }
    }

    if is_held_back { return none }
    return Decision { words: "PICK {donor.number}", tray_to_fill: fullest.number }
  }

  if is_held_back { return none }
  others = waiting.filter(tray => tray.number != fullest.number)
  sparsest = try others.min_by(tray => (tray.seedlings, tray.number))
  if @is_sparse(sparsest) { return Decision { words: "DONOR {sparsest.number} sparse" } }
  if may_wait { return none }
  Decision { words: "DONOR {sparsest.number} {if is_finished { "finishing" } else { "crowded" }}" }
}

fn PlainSchedule.is_sparse(self, tray: ListedTray) -> Bool {
  (100 * tray.seedlings).ceil_div(tray.cells) <= @sparse_percent
}
