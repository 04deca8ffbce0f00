// The simulated hardware, which holds every seedling from when it's fed in until it's collected.
import ./bar { Bar, Condition, Pick, Position }
import ./lots { Lot, Reading, Seedling }
import ./progress
import ./trays { Outcome, Picked, Tray }

pub const max_trays = 100  // In the machine at one time.

pub type Job =
  | grade
  | make_donor(DonorReason)
  | requeue  // The donor goes back among the waiting trays.
  | pick(Pick)
  | plant(Position)
  | drop  // The broken and slipping grippers let go of what they picked from this donor.
  | release

pub type DonorReason =
  | sparse
  | crowded    // Too many trays are waiting, in the lot or in the whole machine.
  | finishing  // No more trays of the lot are coming.

// A job, and the position in `Machine.trays` of the tray that it's done to.
pub data Action { slot: Int, job: Job }

// A seedling passed between this gripper and this cell. In a drop, it had been picked from there.
pub data Transfer { gripper: Int, cell: Int }

pub data Event { action: Action, transfers: List<Transfer> = [] }

pub type Machine {
  pub readonly bar: Bar,
  pub readonly grippers: List<Picked?>,
  pub readonly conditions: List<Condition>,  // Of each gripper.
  pub readonly picked_lot: Lot? = none,      // The lot that the latest pick was from.
  pub readonly trays: List<Tray> = [],       // In the order that they were fed in.
  pub readonly trays_fed: Int = 0,
  seedlings_fed: Int = 0,
  seedlings_collected: Int = 0,
  discards_collected: Int = 0,

  // Every tray as it came in, and as it went out.
  fed: ProofOnly<List<Tray>> = proof_only([]),
  collected: ProofOnly<List<Tray>> = proof_only([]),
}
  claim @grippers.size == @bar.grippers and @conditions.size == @bar.grippers

  // The grippers only hold good seedlings, all of one lot.
  claim every held in @grippers {
    if held is some(picked) { @picked_lot is some(lot) and lot.accepts(picked.seedling) }
  }

  // No seedling is lost, duplicated or altered, apart from being marked as moved.
  claim every seedling: Seedling {
    copies_in(@fed, seedling)
      == copies_in(@trays, seedling)
        + @grippers.count(held => held is some(picked) and picked.seedling.as_fed() == seedling)
        + copies_in(@collected, seedling)
  }

  // No two seedlings are alike, since their origins differ. So each is in exactly one place.
  claim every seedling: Seedling {
    copies_in(@fed, seedling) <= Int(seedling.origin_tray <= @trays_fed)
  }

  // Trays are kept in the order of their numbers, so no two share one.
  claim every slot, tray in @trays {
    1 <= tray.number <= @trays_fed
      and every later in slot + 1..@trays.size { tray.number < @trays[later].number }
  }

  // A lot has one donor at a time, which stays until the trip from it is over.
  claim every lot: Lot { Int(@held_count(lot) > 0) <= @donor_count(lot) <= 1 }

  // Each lot's good seedlings are in its trays and the grippers, unless dropped or culled.
  claim every lot: Lot {
    good_in(@fed, lot) - @dropped_or_culled_count(lot)
      == good_in(@trays, lot) + @held_count(lot) + good_in(@collected, lot)
  }
  claim every tray in @collected { tray.stage is :released(_) }

  // A partial tray is its lot's last. No other is left to release, and nothing is left to plant.
  claim every lot: Lot {
    @released_count(lot, :partial) == 0
      or (@released_count(lot, :partial) == 1
        and @unreleased_count(lot) == 0
        and @held_count(lot) == 0)
  }

  // There's no other way in or out.
  claim every method except [feed] { @fed == old @fed }
  claim every method except [collect] { @collected == old @collected }

  // The running totals are true, and add up.
  claim @trays_fed == @fed.size
  claim @seedlings_fed == @fed.sum(tray => tray.seedling_count)
  claim @seedlings_collected == @collected.sum(tray => tray.seedling_count)
  claim @discards_collected == @collected.sum(tray => tray.discards.size)
  claim @seedlings_fed
    == @trays.sum(tray => tray.seedling_count)
      + @trays.sum(tray => tray.discards.size)
      + @grippers.count(held => held is not none)
      + @seedlings_collected
      + @discards_collected

spec fn copies_in(trays: [Tray], seedling: Seedling) -> Int {
  trays.sum(tray => tray.copies_of(seedling))
}

spec fn good_in(trays: [Tray], lot: Lot) -> Int {
  trays.sum(tray => if tray.lot == lot { tray.good_count() } else { 0 })
}

spec fn dropped_or_culled_in(trays: [Tray], lot: Lot) -> Int {
  trays.sum(tray => if tray.lot == lot { tray.dropped_or_culled_count() } else { 0 })
}

spec fn released_in(trays: [Tray], lot: Lot, outcome: Outcome) -> Int {
  trays.count(tray => tray.lot == lot and tray.stage == :released(outcome))
}

// How many of the seedlings that were fed in as this lot meet its grade.
pub spec fn Machine.good_fed(self, lot: Lot) -> Int { good_in(@fed, lot) }

// How many of a lot's seedlings were dropped or culled, including from trays since collected.
pub spec fn Machine.dropped_or_culled_count(self, lot: Lot) -> Int {
  dropped_or_culled_in(@trays, lot) + dropped_or_culled_in(@collected, lot)
}

pub spec fn Machine.good_left(self, lot: Lot) -> Int {
  claim result >= 0

  @good_fed(lot) - @dropped_or_culled_count(lot)
}

// How many of a lot's trays have been released with this outcome, including those since collected.
pub spec fn Machine.released_count(self, lot: Lot, outcome: Outcome) -> Int {
  released_in(@trays, lot, outcome) + released_in(@collected, lot, outcome)
}

pub spec fn Machine.unreleased_count(self, lot: Lot) -> Int {
  @trays.count(tray => tray.lot == lot and tray.stage is not :released(_))
}

pub spec fn Machine.donor_count(self, lot: Lot) -> Int {
  @trays.count(tray => tray.lot == lot and tray.stage is :donor)
}

// How many of a lot's seedlings are in the grippers.
pub spec fn Machine.held_count(self, lot: Lot) -> Int {
  if @picked_lot == lot { @grippers.count(held => held is not none) } else { 0 }
}

// How many of a lot's seedlings are in broken or slipping grippers.
pub spec fn Machine.due_drop_count(self, lot: Lot) -> Int {
  if @picked_lot == lot { @due_drops_before(@grippers.size) } else { 0 }
}

// How many of the grippers before `end` are due to drop a seedling. A drop works along the bar, so
// its proof needs this count for the part that's done.
spec fn Machine.due_drops_before(self, end: Int) -> Int {
  range_list(0, end).count(
    gripper => @grippers.get(gripper) is some(some(_)) and @conditions.get(gripper) != :working
  )
}

// Whether it's recorded as dropped, on the donor of the latest pick's lot.
pub spec fn Machine.has_dropped(self, picked: Picked) -> Bool {
  any tray in @trays {
    tray.stage is :donor and @picked_lot == tray.lot and tray.discards.has(picked.as_drop())
  }
}

// Once all of a lot's trays are released, the good seedlings that are left fill all that they can.
pub proof fn yield_is_full(machine: Machine, lot: Lot) {
  require machine.unreleased_count(lot) == 0 and machine.held_count(lot) == 0

  about machine.good_left(lot)
  claim machine.released_count(lot, :complete) == machine.good_left(lot) / lot.cell_count()

  released_trays_hold(machine.trays, lot)
  released_trays_hold(machine.collected, lot)  // Collected trays count toward the yield too.
}

// What's not in the complete trays is in the partial ones, each of which is short of a full tray.
proof fn released_trays_hold(trays: [Tray], lot: Lot) {
  require every tray in trays { tray.lot != lot or tray.stage is :released(_) }

  spec left_over = good_in(trays, lot) - released_in(trays, lot, :complete) * lot.cell_count()
  claim 0 <= left_over <= released_in(trays, lot, :partial) * (lot.cell_count() - 1)

  if trays.size > 0 { released_trays_hold(trays[..trays.size - 1], lot) }
}

pub fn Machine.new(bar: Bar) -> Machine {
  Machine {
    bar,
    grippers: List.filled(bar.grippers, none),
    conditions: List.filled(bar.grippers, :working),
  }
}

// A broken gripper can't be made to slip, since it would be working again after the drop.
pub fn Machine.set_condition(edit self, gripper: Int, condition: Condition) {
  require 0 <= gripper < @bar.grippers

  if condition is :slipping and @conditions[gripper] is :broken { return }
  @conditions[gripper] = condition
}

pub fn Machine.is_loaded(self) -> Bool { @grippers.any(held => held is not none) }

// The lot of the seedlings in the grippers. Only ask while they hold some.
pub fn Machine.held_lot(self) -> read Lot { @picked_lot else panic("a load comes from a pick") }

pub fn Machine.loaded_grippers(self) -> List<Int> {
  List
    .filled_by(@grippers.size, gripper => gripper)
    .filter(gripper => @grippers[gripper] is not none)
}

// Whether a gripper holds a seedling while it's broken or slipping.
pub fn Machine.is_due_to_drop(self, gripper: Int) -> Bool {
  @grippers[gripper] is not none and @conditions[gripper] is not :working
}

pub fn Machine.is_drop_due(self) -> Bool {
  for gripper in 0..@grippers.size {
    if @is_due_to_drop(gripper) { return true }
  }

  false
}

// The robot can't foresee a slip, so these include the slipping ones.
pub fn Machine.unbroken_grippers(self) -> List<Int> {
  List
    .filled_by(@conditions.size, gripper => gripper)
    .filter(gripper => @conditions[gripper] is not :broken)
}

// Returns the new tray's number.
pub fn Machine.feed(edit self, lot: Lot, readings: [Reading?]) -> Int {
  require readings.size == lot.cell_count()
  proved require @released_count(lot, :partial) == 0
  claim result == old @trays_fed + 1 and @fed == old @fed + [Tray(result, lot, readings)]
  claim @trays == old @trays + [Tray(result, lot, readings)]

  @trays_fed += 1
  tray = Tray(@trays_fed, lot, readings)
  @seedlings_fed += tray.seedling_count
  @fed = proof_only(@fed + [tray])
  @trays.push(tray)
  @trays_fed
}

pub fn Machine.cull(edit self, slot: Int, cell: Int) {
  proved require @trays.get(slot) is some(tray) and tray.can_cull(cell)

  @trays[slot].cull(cell)
}

// Removes the released tray that was fed in first.
pub fn Machine.collect(edit self) -> Tray? {
  claim (result is not none) == (old @trays).any(tray => tray.stage is :released(_))
  claim if result is some(tray) { tray.stage is :released(_) and (old @trays).has(tray) }
  claim if result is some(tray) {
    every other in @trays {
      other.stage is not :released(_) or tray.number < other.number
    }
  }

  claim @collected == if result is some(tray) { old @collected + [tray] } else { old @collected }

  slot = try @trays.find_where(tray => tray.stage is :released(_))
  tray = @trays.remove(slot)
  @seedlings_collected += tray.seedling_count
  @discards_collected += tray.discards.size
  @collected = proof_only(@collected + [tray])
  tray
}

// Where all the seedlings are that have ever been fed in.
pub data Totals { fed: Int, in_trays: Int, in_grippers: Int, discarded: Int, collected: Int }

pub fn Machine.totals(self) -> Totals {
  claim result.fed == result.in_trays + result.in_grippers + result.discarded + result.collected
  claim result.fed == @fed.sum(tray => tray.cells.count(cell => cell is not none))
  claim result.in_trays == @trays.sum(tray => tray.cells.count(cell => cell is not none))
  claim result.in_grippers == @grippers.count(held => held is not none)
  claim result.discarded == (@trays + @collected).sum(tray => tray.discards.size)

  Totals {
    fed: @seedlings_fed,
    in_trays: @trays.sum(tray => tray.seedling_count),
    in_grippers: @grippers.count(held => held is not none),
    discarded: @discards_collected + @trays.sum(tray => tray.discards.size),
    collected: @seedlings_collected,
  }
}

pub spec fn Machine.allows(self, action: Action) -> Bool {
  tray = @trays.get(action.slot) else return false
  match action.job {
    :grade => tray.stage is :ungraded
    :make_donor(_) => tray.stage is :waiting and @donor_count(tray.lot) == 0
    :requeue => tray.stage is :donor and not @is_loaded()
    :pick(pick) => tray.stage is :donor
      and not @is_loaded()
      and every gripper in pick.grippers { @conditions.get(gripper) != :broken }
    :plant(_) => tray.stage is :waiting and @picked_lot == tray.lot and not @is_drop_due()
    :drop => tray.stage is :donor and @picked_lot == tray.lot and @is_drop_due()
    :release => not @is_loaded()
      and (tray.is_done() or (tray.is_on_bench() and @unreleased_count(tray.lot) == 1))
  }
}

// Whether the broken and slipping grippers have dropped what they held, and the others haven't.
spec fn Machine.is_after_drop(self, before: Machine) -> Bool {
  @bar == before.bar
    and (every lot: Lot {
      @dropped_or_culled_count(lot)
        == before.dropped_or_culled_count(lot) + before.due_drop_count(lot)
    })
    and every gripper in 0..@bar.grippers { @is_gripper_after_drop(before, gripper) }
}

spec fn Machine.is_gripper_after_drop(self, before: Machine, gripper: Int) -> Bool {
  held = before.grippers.get(gripper) else return false
  condition = before.conditions.get(gripper) else return false
  if held is some(picked) and condition is not :working {
    @grippers.get(gripper) == some(none)
      and @has_dropped(picked)
      and @conditions.get(gripper)
        == if condition is :slipping { Condition.working } else { condition }
  } else {
    @grippers.get(gripper) == some(held) and @conditions.get(gripper) == condition
  }
}

pub fn Machine.perform(edit self, action: Action) -> Event {
  proved require @allows(action)

  // Only the release of a partly filled tray adds to its lot's partial trays.
  claim every lot: Lot {
    tray = (old @trays)[action.slot]
    @released_count(lot, :partial)
      == old @released_count(lot, :partial)
        + Int(action.job is :release and tray.lot == lot and not tray.is_done())
  }

  // No action but a drop discards a good seedling or changes a gripper's condition.
  claim if action.job is :drop {
    @is_after_drop(old self)
  } else {
    @conditions == old @conditions and every lot: Lot {
      @dropped_or_culled_count(lot) == old @dropped_or_culled_count(lot)
    }
  }

  claim every gripper, condition in @conditions {
    if condition is :broken and (old @grippers)[gripper] is none { @grippers[gripper] is none }
  }

  // Until a gripper lets go, it keeps its seedling and the cell that it was picked from.
  claim action.job is :pick(_)
    or every gripper, held in @grippers { held is none or held == (old @grippers)[gripper] }

  claim if progress.is_useful(old self, action) {
    progress.is_made(old self, self, (old @trays)[action.slot].lot)
  }

  slot = action.slot
  var event = Event { action }
  match action.job {
    :grade => @trays[slot].grade()
    :make_donor(_) => @trays[slot].make_donor()
    :requeue => @trays[slot].requeue()
    :pick(pick) => event.transfers = @pick(slot, pick)
    :plant(position) => event.transfers = @plant(slot, position)
    :drop => event.transfers = @drop(slot)
    :release => @trays[slot].release()
  }

  event
}

fn Machine.pick(edit self, slot: Int, pick: Pick) -> List<Transfer> {
  proved require @allows(Action { slot, job: :pick(pick) })
  claim @is_loaded() and @picked_lot == @trays[slot].lot
  claim every gripper, held in @grippers {
    if held is some(picked) {
      @conditions[gripper] is not :broken
        and (old @trays)[slot].cells.get(picked.cell) == some(picked.seedling)
    }
  }

  claim @trays == (old @trays).with_item_at(slot, @trays[slot])
  claim @trays[slot].stage is :donor and @trays[slot].lot == (old @trays)[slot].lot
  claim progress.is_made(old self, self, (old @trays)[slot].lot)

  lot = @trays[slot].lot
  @picked_lot = lot
  var transfers = List<Transfer>()
  for gripper in 0..@bar.grippers {
    invariant every later in gripper..@grippers.size { @grippers[later] is none }
    invariant every at, cell in @trays[slot].cells {
      cell is none or cell == (old @trays)[slot].cells[at]
    }

    invariant every held in @grippers {
      if held is some(picked) {
        (old @trays)[slot].cells.get(picked.cell) == some(picked.seedling)
      }
    }

    if pick.grippers.has(gripper) {
      cell = @bar.cell_under(gripper, pick.position, lot) else panic("a pick is over the tray")
      @close_gripper(gripper, slot, cell)
      transfers.push(Transfer { gripper, cell })
    }
  }

  if transfers.is_empty() { panic("a pick takes at least one seedling") }

  // The progress is that this lot, and no other, now has a load.
  prove every each_lot: Lot { @good_left(each_lot) == old @good_left(each_lot) }
  prove every each_lot: Lot { (@held_count(each_lot) > 0) == (each_lot == lot) }
  transfers
}

// Each loaded gripper that's over a gap opens, and the others keep hold.
fn Machine.plant(edit self, slot: Int, position: Position) -> List<Transfer> {
  proved require @allows(Action { slot, job: :plant(position) })
  claim @trays[slot].gap_count() < (old @trays)[slot].gap_count()
  claim @trays == (old @trays).with_item_at(slot, @trays[slot])
  claim @trays[slot].stage is :waiting and @trays[slot].lot == (old @trays)[slot].lot
  claim if progress.is_useful(old self, Action { slot, job: :plant(position) }) {
    progress.is_made(old self, self, (old @trays)[slot].lot)
  }

  lot = @trays[slot].lot
  var transfers = List<Transfer>()
  for gripper in 0..@bar.grippers {
    invariant @trays[slot].gap_count() + transfers.size == (old @trays)[slot].gap_count()

    cell = @bar.cell_under(gripper, position, lot) else continue
    if @grippers[gripper] is not none and @trays[slot].cells[cell] is none {
      @open_gripper(gripper, slot, cell)
      transfers.push(Transfer { gripper, cell })
    }
  }

  if transfers.is_empty() { panic("a stop plants at least one seedling") }
  transfers
}

fn Machine.drop(edit self, slot: Int) -> List<Transfer> {
  proved require @allows(Action { slot, job: :drop })
  claim @is_after_drop(old self)
  claim @trays == (old @trays).with_item_at(slot, @trays[slot])
  claim @trays[slot].stage is :donor and @trays[slot].lot == (old @trays)[slot].lot
  claim progress.is_made(old self, self, (old @trays)[slot].lot)

  var transfers = List<Transfer>()
  for gripper in 0..@bar.grippers {
    invariant @trays[slot].dropped_or_culled_count()
      == (old @trays)[slot].dropped_or_culled_count() + transfers.size
    invariant transfers.size == (old self).due_drops_before(gripper)
    invariant every earlier in 0..gripper { @is_gripper_after_drop(old self, earlier) }
    invariant transfers.is_empty()
      == every earlier in 0..gripper { not (old self).is_due_to_drop(earlier) }
    invariant every later in gripper..@grippers.size {
      @grippers[later] == (old @grippers)[later] and @conditions[later] == (old @conditions)[later]
    }

    if @is_due_to_drop(gripper) {
      transfers.push(Transfer { gripper, cell: @drop_seedling(gripper, slot) })
    }
  }

  // The progress is that this lot, and no other, has fewer seedlings left.
  prove every lot: Lot {
    @dropped_or_culled_count(lot)
      == old @dropped_or_culled_count(lot)
        + if lot == @trays[slot].lot { transfers.size } else { 0 }
  }

  transfers
}

fn Machine.close_gripper(edit self, gripper: Int, slot: Int, cell: Int) {
  proved require 0 <= gripper < @grippers.size and @grippers[gripper] is none
  proved require @trays.get(slot) is some(tray)
    and tray.stage is :donor
    and @picked_lot == tray.lot
    and 0 <= cell < tray.cells.size

  seedling = @trays[slot].lift(cell) else panic("a gripper only closes on a seedling")
  @grippers[gripper] = Picked { seedling, cell }
}

fn Machine.open_gripper(edit self, gripper: Int, slot: Int, cell: Int) {
  proved require @trays.get(slot) is some(tray)
    and tray.stage is :waiting
    and @picked_lot == tray.lot
    and 0 <= cell < tray.cells.size
    and tray.cells[cell] is none

  picked = @grippers[gripper].take() else panic("only a loaded gripper opens")
  @trays[slot].plant(cell, take picked.seedling)
}

// Returns the cell that it was picked from.
fn Machine.drop_seedling(edit self, gripper: Int, slot: Int) -> Int {
  proved require 0 <= gripper < @grippers.size and @is_due_to_drop(gripper)
  proved require @trays.get(slot) is some(tray) and tray.stage is :donor and @picked_lot == tray.lot

  picked = @grippers[gripper].take() else panic("only a loaded gripper drops")
  cell = picked.cell
  @trays[slot].record_drop(picked)
  if @conditions[gripper] is :slipping { @conditions[gripper] = :working }
  cell
}
