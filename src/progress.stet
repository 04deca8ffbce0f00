// Why a run ends. Each lot has an amount of work left, which is never negative. Every action that
// the schedule chooses lowers that for one lot, and raises it for none. Only proofs use this.
import ./lots { Lot }
import ./machine { Action, Machine }
import ./trays { Tray }

const most_gaps = lots.max_side * lots.max_side

// Its parts count in this order: the gradings and releases still to do, the gaps in the tray that's
// next to be filled, and the moves that come before a stop, which are a new donor and a pick.
// A drop can call for another pick, so each seedling that could still be dropped counts for two.
pub spec fn work_left(machine: Machine, lot: Lot) -> Int {
  claim result >= 0

  ungraded = machine.trays.count(tray => tray.lot == lot and tray.stage is :ungraded)
  gradings_and_releases = ungraded + machine.unreleased_count(lot)
  before_a_stop = Int(machine.donor_count(lot) == 0) + Int(machine.held_count(lot) == 0)
  (gradings_and_releases * (most_gaps + 2) + fewest_gaps(machine.trays, lot)) * 3
    + before_a_stop
    + 2 * machine.good_left(lot)
}

// Whether there's less to do for this lot than there was, and no more for any other.
pub spec fn is_made(before: Machine, after: Machine, lot: Lot) -> Bool {
  every each_lot: Lot {
    work_left(after, each_lot) + Int(each_lot == lot) <= work_left(before, each_lot)
  }
}

// In any of the lot's waiting trays. If it has none, that's more gaps than a tray can have.
spec fn fewest_gaps(trays: [Tray], lot: Lot) -> Int {
  claim 0 <= result <= most_gaps + 1
  claim every tray in trays {
    if is_waiting(tray, lot) { result <= tray.gap_count() }
  }

  claim result == most_gaps + 1
    or any tray in trays { is_waiting(tray, lot) and result == tray.gap_count() }

  last = trays.last() else return most_gaps + 1
  earlier = fewest_gaps(trays[..trays.size - 1], lot)
  if is_waiting(last, lot) { min(earlier, last.gap_count()) } else { earlier }
}

spec fn is_waiting(tray: Tray, lot: Lot) -> Bool { tray.lot == lot and tray.stage is :waiting }

// Whether an action keeps the seedlings moving toward a lot's fullest tray.
pub spec fn is_useful(machine: Machine, action: Action) -> Bool {
  tray = machine.trays.get(action.slot) else return false
  match action.job {
    :make_donor(_) => any slot, other in machine.trays {
      slot != action.slot and is_waiting(other, tray.lot) and other.gap_count() <= tray.gap_count()
    }
    :requeue => every other in machine.trays {
      if is_waiting(other, tray.lot) { tray.gap_count() < other.gap_count() }
    }
    :plant(_) => every other in machine.trays {
      if is_waiting(other, tray.lot) { tray.gap_count() <= other.gap_count() }
    }
    :grade | :pick(_) | :drop | :release => true
  }
}
