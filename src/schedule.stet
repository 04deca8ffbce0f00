// Decides what the machine does next. The choice depends only on how things stand now, so a client
// can feed or collect trays between any two actions.
import ./lots { Lot, Name }
import ./machine { Action, DonorReason, Machine, max_trays }
import ./planner
import ./progress
import ./trays { Tray }

// With this many trays on the bench, a lot stops waiting for better ones to arrive.
const crowded_at = 4

pub type Percent = Int where 0 <= it <= 100

pub data Policy {
  sparse_percent: Percent = 50,      // A tray is sparse if it's no fuller than this.
  finished_lots: Set<Name> = Set(),  // No more trays of these are coming.
}

fn Policy.is_sparse(self, tray: Tray) -> Bool {
  tray.seedling_count * 100 <= @sparse_percent * tray.cells.size
}

// Why the robot does nothing.
pub type Pause =
  | idle
  | stalled  // A pick is waiting, and every gripper is broken.

pub type Choice = act(Action) | pause(Pause)

pub fn choose(machine: Machine, policy: Policy) -> Choice {
  claim if result is :act(action) {
    machine.allows(action) and progress.is_useful(machine, action)
  }

  // The robot never rests with a seedling in its grippers, and a drop comes before a stop.
  claim if machine.is_loaded() {
    result is :act(action)
      and if machine.is_drop_due() { action.job is :drop } else { action.job is :plant(_) }
  }

  // A partly filled tray stays until its lot is finished.
  claim if result is :act(action) and action.job is :release {
    tray = machine.trays[action.slot]
    tray.seedling_count == 0
      or tray.seedling_count == tray.cells.size
      or policy.finished_lots.has(tray.lot.name)
  }

  // It only stalls if it has no gripper to pick with.
  claim if result is :pause(:stalled) {
    every condition in machine.conditions { condition is :broken }
  }

  // The robot is only idle once every tray is graded, and every tray of a finished lot is released.
  claim if result is :pause(:idle) {
    every tray in machine.trays {
      tray.stage is :released(_)
        or (tray.stage is not :ungraded and not policy.finished_lots.has(tray.lot.name))
    }
  }

  // With a full bench, it's only idle if no tray has another of its lot to fill.
  claim if result is :pause(:idle) and is_bench_full(machine) {
    every tray in machine.trays { bench_count(machine, tray.lot) == 1 }
  }

  if machine.is_drop_due() {
    return :act(Action { slot: picked_slot(machine), job: :drop })
  }

  if machine.is_loaded() { return :act(next_stop(machine)) }
  if machine.trays.find_where(tray => tray.is_done()) is some(slot) {
    return :act(Action { slot, job: :release })
  }

  // Grading comes before any choice of a donor, so that there's the most to choose from.
  if machine.trays.find_where(tray => tray.stage is :ungraded) is some(slot) {
    return :act(Action { slot, job: :grade })
  }

  var pause = Pause.idle
  for slot, tray in machine.trays {
    invariant pause is :stalled or every earlier in machine.trays[..slot] {
      if earlier.is_on_bench() {
        not policy.finished_lots.has(earlier.lot.name)
          and (not is_bench_full(machine) or bench_count(machine, earlier.lot) == 1)
      }
    }

    if not tray.is_on_bench() { continue }
    if policy.finished_lots.has(tray.lot.name) and bench_count(machine, tray.lot) == 1 {
      return :act(Action { slot, job: :release })
    }

    match choose_for_lot(machine, policy, tray.lot) {
      :act(action) => return :act(action)
      :pause(:stalled) => pause = :stalled
      :pause(:idle) => {}
    }
  }

  :pause(pause)
}

// The donor that the load was picked from.
fn picked_slot(machine: Machine) -> Int {
  find_donor(machine, machine.held_lot()) else panic("a donor stays until the trip is over")
}

fn next_stop(machine: Machine) -> Action {
  proved require not machine.is_drop_due()
  claim machine.allows(result) and result.job is :plant(_)
  claim progress.is_useful(machine, result)

  lot = machine.held_lot()
  slot = waiting_slots(machine, lot).first() else panic("a pick takes no more than can be planted")
  position = planner.choose_stop(machine.bar, machine.loaded_grippers(), machine.trays[slot])
  Action { slot, job: :plant(position) }
}

// The fullest tray is filled first, and the sparsest gives.
fn choose_for_lot(machine: Machine, policy: Policy, lot: Lot) -> Choice {
  proved require not machine.is_loaded()
  claim if result is :act(action) { machine.allows(action) and action.job is not :release }
  claim if result is :act(action) { progress.is_useful(machine, action) }
  claim if policy.finished_lots.has(lot.name) or is_bench_full(machine) {
    result is not :pause(:idle) or bench_count(machine, lot) <= 1
  }

  waiting = waiting_slots(machine, lot)
  target = machine.trays[waiting.first() else return :pause(:idle)]
  donor_slot = find_donor(machine, lot)

  // It takes fewer moves to fill the fuller of two trays.
  if donor_slot is some(slot) and machine.trays[slot].seedling_count > target.seedling_count {
    return :act(Action { slot, job: :requeue })
  }

  // A sparse tray is only filled if the lot can't wait. Otherwise it's kept to be a donor.
  urgency = reason_not_to_wait(machine, policy, lot)
  if policy.is_sparse(target) and urgency is none { return :pause(:idle) }

  if donor_slot is some(slot) {
    grippers = machine.unbroken_grippers()
    if grippers.is_empty() { return :pause(:stalled) }
    pick = planner.choose_pick(machine.bar, grippers, machine.trays[slot], target)
    return :act(Action { slot, job: :pick(pick) })
  }

  sparsest =
    waiting[1..].min_by(slot => machine.trays[slot].seedling_count) else return :pause(:idle)
  reason: DonorReason = if policy.is_sparse(machine.trays[sparsest]) {
    :sparse
  } else {
    urgency else return :pause(:idle)
  }

  :act(Action { slot: sparsest, job: :make_donor(reason) })
}

fn reason_not_to_wait(machine: Machine, policy: Policy, lot: Lot) -> DonorReason? {
  if policy.finished_lots.has(lot.name) { return :finishing }
  if bench_count(machine, lot) >= crowded_at or is_bench_full(machine) { :crowded } else { none }
}

// Whether no tray can arrive until one is released, even if the client collects all that it can.
fn is_bench_full(machine: Machine) -> Bool {
  machine.trays.size >= max_trays and machine.trays.all(tray => tray.is_on_bench())
}

fn bench_count(machine: Machine, lot: Lot) -> Int {
  machine.trays.count(tray => tray.is_on_bench() and tray.lot == lot)
}

fn find_donor(machine: Machine, lot: Lot) -> Int? {
  machine.trays.find_where(tray => tray.stage is :donor and tray.lot == lot)
}

// The lot's waiting trays, fullest first, and in a tie oldest first.
fn waiting_slots(machine: Machine, lot: Lot) -> List<Int> {
  claim every slot in result {
    machine.trays.get(slot) is some(tray) and tray.stage is :waiting and tray.lot == lot
  }

  claim result.size == machine.trays.count(tray => tray.stage is :waiting and tray.lot == lot)
  claim every slot, tray in machine.trays {
    if tray.stage is :waiting and tray.lot == lot { result.has(slot) }
  }

  claim every at in 1..result.size {
    result[0] != result[at]
      and machine.trays[result[0]].gap_count() <= machine.trays[result[at]].gap_count()
  }

  var slots = List<Int>()
  for slot, tray in machine.trays {
    invariant every at, earlier in slots {
      earlier < slot and every later in at + 1..slots.size { earlier != slots[later] }
    }

    if tray.stage is :waiting and tray.lot == lot { slots.push(slot) }
  }

  slots.sorted_by(slot => machine.trays[slot].gap_count())
}
