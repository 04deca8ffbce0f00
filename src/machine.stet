// The simulated hardware, which holds every seedling from when it's fed in until it's collected.
// Its moves are in machine_moves.stet, and the bookkeeping for proofs is in machine_proofs.stet.
part machine_moves, machine_proofs

import ./bar { Bar, Condition, Pick, Position }
import ./lots { Lot, Reading, Seedling }
import ./progress
import ./trays { Outcome, Picked, Tray }

pub const max_trays = 100  // In the machine at one time.

pub type Machine {
  pub readonly bar: Bar,
  pub readonly grippers: List<Picked?>,
  pub readonly conditions: List<Condition>,  // Of each gripper.
  pub readonly picked_lot: Lot? = none,      // The lot that the latest pick was from.
  pub readonly trays: List<Tray> = [],       // In the order that they were fed in.
  pub readonly trays_fed: Int = 0,
  seedlings_fed: Int = 0,
  seedlings_collected: Int = 0,
  discards_collected: Int = 0,

  // Every tray as it came in, and as it went out.
  fed: ProofOnly<List<Tray>> = proof_only([]),
  collected: ProofOnly<List<Tray>> = proof_only([]),
}
  claim @grippers.size == @bar.grippers and @conditions.size == @bar.grippers

  // The grippers only hold good seedlings, all of one lot.
  claim every held in @grippers {
    if held is some(picked) { @picked_lot is some(lot) and lot.accepts(picked.seedling) }
  }

  // No seedling is lost, duplicated or altered, apart from being marked as moved.
  claim every seedling: Seedling {
    copies_in(@fed, seedling)
      == copies_in(@trays, seedling)
        + @grippers.count(held => held is some(picked) and picked.seedling.as_fed() == seedling)
        + copies_in(@collected, seedling)
  }

  // No two seedlings are alike, since their origins differ. So each is in exactly one place.
  claim every seedling: Seedling {
    copies_in(@fed, seedling) <= Int(seedling.origin_tray <= @trays_fed)
  }

  // Trays are kept in the order of their numbers, so no two share one.
  claim every slot, tray in @trays {
    1 <= tray.number <= @trays_fed
      and every later in slot + 1..@trays.size { tray.number < @trays[later].number }
  }

  // A lot has one donor at a time, which stays until the trip from it is over.
  claim every lot: Lot { Int(@held_count(lot) > 0) <= @donor_count(lot) <= 1 }

  // Each lot's good seedlings are in its trays and the grippers, unless dropped or culled.
  claim every lot: Lot {
    good_in(@fed, lot) - @dropped_or_culled_count(lot)
      == good_in(@trays, lot) + @held_count(lot) + good_in(@collected, lot)
  }
  claim every tray in @collected { tray.stage is :released(_) }

  // A partial tray is its lot's last. No other is left to release, and nothing is left to plant.
  claim every lot: Lot {
    @released_count(lot, :partial) == 0
      or (@released_count(lot, :partial) == 1
        and @unreleased_count(lot) == 0
        and @held_count(lot) == 0)
  }

  // There's no other way in or out.
  claim every method except [feed] { @fed == old @fed }
  claim every method except [collect] { @collected == old @collected }

  // The running totals are true, and add up.
  claim @trays_fed == @fed.size
  claim @seedlings_fed == @fed.sum(tray => tray.seedling_count)
  claim @seedlings_collected == @collected.sum(tray => tray.seedling_count)
  claim @discards_collected == @collected.sum(tray => tray.discards.size)
  claim @seedlings_fed
    == @trays.sum(tray => tray.seedling_count)
      + @trays.sum(tray => tray.discards.size)
      + @grippers.count(held => held is not none)
      + @seedlings_collected
      + @discards_collected

pub fn Machine.new(bar: Bar) -> Machine {
  Machine {
    bar,
    grippers: List.filled(bar.grippers, none),
    conditions: List.filled(bar.grippers, :working),
  }
}

// A broken gripper can't be made to slip, since it would be working again after the drop.
pub fn Machine.set_condition(edit self, gripper: Int, condition: Condition) {
  require 0 <= gripper < @bar.grippers

  if condition is :slipping and @conditions[gripper] is :broken { return }
  @conditions[gripper] = condition
}

pub fn Machine.is_loaded(self) -> Bool { @grippers.any(held => held is not none) }

// The lot of the seedlings in the grippers. Only ask while they hold some.
pub fn Machine.held_lot(self) -> read Lot { @picked_lot else panic("a load comes from a pick") }

pub fn Machine.loaded_grippers(self) -> List<Int> {
  List
    .filled_by(@grippers.size, gripper => gripper)
    .filter(gripper => @grippers[gripper] is not none)
}

// Whether a gripper holds a seedling while it's broken or slipping.
pub fn Machine.is_due_to_drop(self, gripper: Int) -> Bool {
  @grippers[gripper] is not none and @conditions[gripper] is not :working
}

pub fn Machine.is_drop_due(self) -> Bool {
  for gripper in 0..@grippers.size {
    if @is_due_to_drop(gripper) { return true }
  }

  false
}

// The robot can't foresee a slip, so these include the slipping ones.
pub fn Machine.unbroken_grippers(self) -> List<Int> {
  List
    .filled_by(@conditions.size, gripper => gripper)
    .filter(gripper => @conditions[gripper] is not :broken)
}

// Returns the new tray's number.
pub fn Machine.feed(edit self, lot: Lot, readings: [Reading?]) -> Int {
  require readings.size == lot.cell_count()
  proved require @released_count(lot, :partial) == 0
  claim result == old @trays_fed + 1 and @fed == old @fed + [Tray(result, lot, readings)]
  claim @trays == old @trays + [Tray(result, lot, readings)]

  @trays_fed += 1
  tray = Tray(@trays_fed, lot, readings)
  @seedlings_fed += tray.seedling_count
  @fed = proof_only(@fed + [tray])
  @trays.push(tray)
  @trays_fed
}

pub fn Machine.cull(edit self, slot: Int, cell: Int) {
  proved require @trays.get(slot) is some(tray) and tray.can_cull(cell)

  @trays[slot].cull(cell)
}

// Removes the released tray that was fed in first.
pub fn Machine.collect(edit self) -> Tray? {
  claim (result is not none) == (old @trays).any(tray => tray.stage is :released(_))
  claim if result is some(tray) { tray.stage is :released(_) and (old @trays).has(tray) }
  claim if result is some(tray) {
    every other in @trays {
      other.stage is not :released(_) or tray.number < other.number
    }
  }

  claim @collected == if result is some(tray) { old @collected + [tray] } else { old @collected }

  slot = try @trays.find_where(tray => tray.stage is :released(_))
  tray = @trays.remove(slot)
  @seedlings_collected += tray.seedling_count
  @discards_collected += tray.discards.size
  @collected = proof_only(@collected + [tray])
  tray
}

// Where all the seedlings are that have ever been fed in.
pub data Totals { fed: Int, in_trays: Int, in_grippers: Int, discarded: Int, collected: Int }

pub fn Machine.totals(self) -> Totals {
  claim result.fed == result.in_trays + result.in_grippers + result.discarded + result.collected
  claim result.fed == @fed.sum(tray => tray.cells.count(cell => cell is not none))
  claim result.in_trays == @trays.sum(tray => tray.cells.count(cell => cell is not none))
  claim result.in_grippers == @grippers.count(held => held is not none)
  claim result.discarded == (@trays + @collected).sum(tray => tray.discards.size)

  Totals {
    fed: @seedlings_fed,
    in_trays: @trays.sum(tray => tray.seedling_count),
    in_grippers: @grippers.count(held => held is not none),
    discarded: @discards_collected + @trays.sum(tray => tray.discards.size),
    collected: @seedlings_collected,
  }
}
