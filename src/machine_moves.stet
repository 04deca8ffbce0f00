// The machine's moves: when each is allowed, and what it does to the trays and the grippers.
part of machine

pub type Job =
  | grade
  | make_donor(DonorReason)
  | requeue  // The donor goes back among the waiting trays.
  | pick(Pick)
  | plant(Position)
  | drop  // The broken and slipping grippers let go of what they picked from this donor.
  | release

pub type DonorReason =
  | sparse
  | crowded    // Too many trays are waiting, in the lot or in the whole machine.
  | finishing  // No more trays of the lot are coming.

// A job, and the position in `Machine.trays` of the tray that it's done to.
pub data Action { slot: Int, job: Job }

// A seedling passed between this gripper and this cell. In a drop, it had been picked from there.
pub data Transfer { gripper: Int, cell: Int }

pub data Event { action: Action, transfers: List<Transfer> = [] }

pub spec fn Machine.allows(self, action: Action) -> Bool {
  tray = @trays.get(action.slot) else return false
  match action.job {
    :grade => tray.stage is :ungraded
    :make_donor(_) => tray.stage is :waiting and @donor_count(tray.lot) == 0
    :requeue => tray.stage is :donor and not @is_loaded()
    :pick(pick) => tray.stage is :donor
      and not @is_loaded()
      and every gripper in pick.grippers { @conditions.get(gripper) != :broken }
    :plant(_) => tray.stage is :waiting and @picked_lot == tray.lot and not @is_drop_due()
    :drop => tray.stage is :donor and @picked_lot == tray.lot and @is_drop_due()
    :release => not @is_loaded()
      and (tray.is_done() or (tray.is_on_bench() and @unreleased_count(tray.lot) == 1))
  }
}

pub fn Machine.perform(edit self, action: Action) -> Event {
  proved require @allows(action)

  // Only the release of a partly filled tray adds to its lot's partial trays.
  claim every lot: Lot {
    tray = (old @trays)[action.slot]
    @released_count(lot, :partial)
      == old @released_count(lot, :partial)
        + Int(action.job is :release and tray.lot == lot and not tray.is_done())
  }

  // No action but a drop discards a good seedling or changes a gripper's condition.
  claim if action.job is :drop {
    @is_after_drop(old self)
  } else {
    @conditions == old @conditions and every lot: Lot {
      @dropped_or_culled_count(lot) == old @dropped_or_culled_count(lot)
    }
  }

  claim every gripper, condition in @conditions {
    if condition is :broken and (old @grippers)[gripper] is none { @grippers[gripper] is none }
  }

  // Until a gripper lets go, it keeps its seedling and the cell that it was picked from.
  claim action.job is :pick(_)
    or every gripper, held in @grippers { held is none or held == (old @grippers)[gripper] }

  claim if progress.is_useful(old self, action) {
    progress.is_made(old self, self, (old @trays)[action.slot].lot)
  }

  slot = action.slot
  var event = Event { action }
  match action.job {
    :grade => @trays[slot].grade()
    :make_donor(_) => @trays[slot].make_donor()
    :requeue => @trays[slot].requeue()
    :pick(pick) => event.transfers = @pick(slot, pick)
    :plant(position) => event.transfers = @plant(slot, position)
    :drop => event.transfers = @drop(slot)
    :release => @trays[slot].release()
  }

  event
}

fn Machine.pick(edit self, slot: Int, pick: Pick) -> List<Transfer> {
  proved require @allows(Action { slot, job: :pick(pick) })
  claim @is_loaded() and @picked_lot == @trays[slot].lot
  claim every gripper, held in @grippers {
    if held is some(picked) {
      @conditions[gripper] is not :broken
        and (old @trays)[slot].cells.get(picked.cell) == some(picked.seedling)
    }
  }

  claim @trays == (old @trays).with_item_at(slot, @trays[slot])
  claim @trays[slot].stage is :donor and @trays[slot].lot == (old @trays)[slot].lot
  claim progress.is_made(old self, self, (old @trays)[slot].lot)

  lot = @trays[slot].lot
  @picked_lot = lot
  var transfers = List<Transfer>()
  for gripper in 0..@bar.grippers {
    invariant every later in gripper..@grippers.size { @grippers[later] is none }
    invariant every at, cell in @trays[slot].cells {
      cell is none or cell == (old @trays)[slot].cells[at]
    }

    invariant every held in @grippers {
      if held is some(picked) {
        (old @trays)[slot].cells.get(picked.cell) == some(picked.seedling)
      }
    }

    if pick.grippers.has(gripper) {
      cell = @bar.cell_under(gripper, pick.position, lot) else panic("a pick is over the tray")
      @close_gripper(gripper, slot, cell)
      transfers.push(Transfer { gripper, cell })
    }
  }

  if transfers.is_empty() { panic("a pick takes at least one seedling") }

  // The progress is that this lot, and no other, now has a load.
  prove every each_lot: Lot { @good_left(each_lot) == old @good_left(each_lot) }
  prove every each_lot: Lot { (@held_count(each_lot) > 0) == (each_lot == lot) }
  transfers
}

// Each loaded gripper that's over a gap opens, and the others keep hold.
fn Machine.plant(edit self, slot: Int, position: Position) -> List<Transfer> {
  proved require @allows(Action { slot, job: :plant(position) })
  claim @trays[slot].gap_count() < (old @trays)[slot].gap_count()
  claim @trays == (old @trays).with_item_at(slot, @trays[slot])
  claim @trays[slot].stage is :waiting and @trays[slot].lot == (old @trays)[slot].lot
  claim if progress.is_useful(old self, Action { slot, job: :plant(position) }) {
    progress.is_made(old self, self, (old @trays)[slot].lot)
  }

  lot = @trays[slot].lot
  var transfers = List<Transfer>()
  for gripper in 0..@bar.grippers {
    invariant @trays[slot].gap_count() + transfers.size == (old @trays)[slot].gap_count()

    cell = @bar.cell_under(gripper, position, lot) else continue
    if @grippers[gripper] is not none and @trays[slot].cells[cell] is none {
      @open_gripper(gripper, slot, cell)
      transfers.push(Transfer { gripper, cell })
    }
  }

  if transfers.is_empty() { panic("a stop plants at least one seedling") }
  transfers
}

fn Machine.drop(edit self, slot: Int) -> List<Transfer> {
  proved require @allows(Action { slot, job: :drop })
  claim @is_after_drop(old self)
  claim @trays == (old @trays).with_item_at(slot, @trays[slot])
  claim @trays[slot].stage is :donor and @trays[slot].lot == (old @trays)[slot].lot
  claim progress.is_made(old self, self, (old @trays)[slot].lot)

  var transfers = List<Transfer>()
  for gripper in 0..@bar.grippers {
    invariant @trays[slot].dropped_or_culled_count()
      == (old @trays)[slot].dropped_or_culled_count() + transfers.size
    invariant transfers.size == (old self).due_drops_before(gripper)
    invariant every earlier in 0..gripper { @is_gripper_after_drop(old self, earlier) }
    invariant transfers.is_empty()
      == every earlier in 0..gripper { not (old self).is_due_to_drop(earlier) }
    invariant every later in gripper..@grippers.size {
      @grippers[later] == (old @grippers)[later] and @conditions[later] == (old @conditions)[later]
    }

    if @is_due_to_drop(gripper) {
      transfers.push(Transfer { gripper, cell: @drop_seedling(gripper, slot) })
    }
  }

  // The progress is that this lot, and no other, has fewer seedlings left.
  prove every lot: Lot {
    @dropped_or_culled_count(lot)
      == old @dropped_or_culled_count(lot)
        + if lot == @trays[slot].lot { transfers.size } else { 0 }
  }

  transfers
}

fn Machine.close_gripper(edit self, gripper: Int, slot: Int, cell: Int) {
  proved require 0 <= gripper < @grippers.size and @grippers[gripper] is none
  proved require @trays.get(slot) is some(tray)
    and tray.stage is :donor
    and @picked_lot == tray.lot
    and 0 <= cell < tray.cells.size

  seedling = @trays[slot].lift(cell) else panic("a gripper only closes on a seedling")
  @grippers[gripper] = Picked { seedling, cell }
}

fn Machine.open_gripper(edit self, gripper: Int, slot: Int, cell: Int) {
  proved require @trays.get(slot) is some(tray)
    and tray.stage is :waiting
    and @picked_lot == tray.lot
    and 0 <= cell < tray.cells.size
    and tray.cells[cell] is none

  picked = @grippers[gripper].take() else panic("only a loaded gripper opens")
  @trays[slot].plant(cell, take picked.seedling)
}

// Returns the cell that it was picked from.
fn Machine.drop_seedling(edit self, gripper: Int, slot: Int) -> Int {
  proved require 0 <= gripper < @grippers.size and @is_due_to_drop(gripper)
  proved require @trays.get(slot) is some(tray) and tray.stage is :donor and @picked_lot == tray.lot

  picked = @grippers[gripper].take() else panic("only a loaded gripper drops")
  cell = picked.cell
  @trays[slot].record_drop(picked)
  if @conditions[gripper] is :slipping { @conditions[gripper] = :working }
  cell
}
