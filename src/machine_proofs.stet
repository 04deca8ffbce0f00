// The terms that the machine's claims are written in, and their lemmas. None of this ever runs.
part of machine

spec fn copies_in(trays: [Tray], seedling: Seedling) -> Int {
  trays.sum(tray => tray.copies_of(seedling))
}

spec fn good_in(trays: [Tray], lot: Lot) -> Int {
  trays.sum(tray => if tray.lot == lot { tray.good_count() } else { 0 })
}

spec fn dropped_or_culled_in(trays: [Tray], lot: Lot) -> Int {
  trays.sum(tray => if tray.lot == lot { tray.dropped_or_culled_count() } else { 0 })
}

spec fn released_in(trays: [Tray], lot: Lot, outcome: Outcome) -> Int {
  trays.count(tray => tray.lot == lot and tray.stage == :released(outcome))
}

// How many of the seedlings that were fed in as this lot meet its grade.
pub spec fn Machine.good_fed(self, lot: Lot) -> Int { good_in(@fed, lot) }

// How many of a lot's seedlings were dropped or culled, including from trays since collected.
pub spec fn Machine.dropped_or_culled_count(self, lot: Lot) -> Int {
  dropped_or_culled_in(@trays, lot) + dropped_or_culled_in(@collected, lot)
}

pub spec fn Machine.good_left(self, lot: Lot) -> Int {
  claim result >= 0

  @good_fed(lot) - @dropped_or_culled_count(lot)
}

// How many of a lot's trays have been released with this outcome, including those since collected.
pub spec fn Machine.released_count(self, lot: Lot, outcome: Outcome) -> Int {
  released_in(@trays, lot, outcome) + released_in(@collected, lot, outcome)
}

pub spec fn Machine.unreleased_count(self, lot: Lot) -> Int {
  @trays.count(tray => tray.lot == lot and tray.stage is not :released(_))
}

pub spec fn Machine.donor_count(self, lot: Lot) -> Int {
  @trays.count(tray => tray.lot == lot and tray.stage is :donor)
}

// How many of a lot's seedlings are in the grippers.
pub spec fn Machine.held_count(self, lot: Lot) -> Int {
  if @picked_lot == lot { @grippers.count(held => held is not none) } else { 0 }
}

// How many of a lot's seedlings are in broken or slipping grippers.
pub spec fn Machine.due_drop_count(self, lot: Lot) -> Int {
  if @picked_lot == lot { @due_drops_before(@grippers.size) } else { 0 }
}

// How many of the grippers before `end` are due to drop a seedling. A drop works along the bar, so
// its proof needs this count for the part that's done.
spec fn Machine.due_drops_before(self, end: Int) -> Int {
  range_list(0, end).count(
    gripper => @grippers.get(gripper) is some(some(_)) and @conditions.get(gripper) != :working
  )
}

// Whether it's recorded as dropped, on the donor of the latest pick's lot.
pub spec fn Machine.has_dropped(self, picked: Picked) -> Bool {
  any tray in @trays {
    tray.stage is :donor and @picked_lot == tray.lot and tray.discards.has(picked.as_drop())
  }
}

// Whether the broken and slipping grippers have dropped what they held, and the others haven't.
spec fn Machine.is_after_drop(self, before: Machine) -> Bool {
  @bar == before.bar
    and (every lot: Lot {
      @dropped_or_culled_count(lot)
        == before.dropped_or_culled_count(lot) + before.due_drop_count(lot)
    })
    and every gripper in 0..@bar.grippers { @is_gripper_after_drop(before, gripper) }
}

spec fn Machine.is_gripper_after_drop(self, before: Machine, gripper: Int) -> Bool {
  held = before.grippers.get(gripper) else return false
  condition = before.conditions.get(gripper) else return false
  if held is some(picked) and condition is not :working {
    @grippers.get(gripper) == some(none)
      and @has_dropped(picked)
      and @conditions.get(gripper)
        == if condition is :slipping { Condition.working } else { condition }
  } else {
    @grippers.get(gripper) == some(held) and @conditions.get(gripper) == condition
  }
}

// Once all of a lot's trays are released, the good seedlings that are left fill all that they can.
pub proof fn yield_is_full(machine: Machine, lot: Lot) {
  require machine.unreleased_count(lot) == 0 and machine.held_count(lot) == 0

  about machine.good_left(lot)
  claim machine.released_count(lot, :complete) == machine.good_left(lot) / lot.cell_count()

  released_trays_hold(machine.trays, lot)
  released_trays_hold(machine.collected, lot)  // Collected trays count toward the yield too.
}

// What's not in the complete trays is in the partial ones, each of which is short of a full tray.
proof fn released_trays_hold(trays: [Tray], lot: Lot) {
  require every tray in trays { tray.lot != lot or tray.stage is :released(_) }

  spec left_over = good_in(trays, lot) - released_in(trays, lot, :complete) * lot.cell_count()
  claim 0 <= left_over <= released_in(trays, lot, :partial) * (lot.cell_count() - 1)

  if trays.size > 0 { released_trays_hold(trays[..trays.size - 1], lot) }
}
