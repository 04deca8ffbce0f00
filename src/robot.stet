// One client's robot, and the commands that change it. A refused command changes nothing.
import ./bar { Bar, Condition }
import ./lots { Lot, Name, Reading, Spot }
import ./machine { Event, Machine, max_trays }
import ./progress
import ./refusal { Refusal }
import ./schedule { Pause, Percent, Policy }
import ./trays { Tray }

const max_lots = 1_000

pub type Robot {
  pub readonly machine: Machine = Machine(Bar { grippers: 4, spacing: 1 }),
  policy: Policy = Policy {},
  lots: Map<Name, Lot> = Map(),
}
  // A name stands for one lot, and every tray is of a lot just as it was declared.
  claim every name, lot in @lots { lot.name == name }
  claim every tray in @machine.trays { @lots.get(tray.lot.name) == tray.lot }

  // A tray only leaves as partial once its lot is finished.
  claim every lot: Lot {
    @machine.released_count(lot, :partial) == 0 or @policy.finished_lots.has(lot.name)
  }

  // No command swaps in a new machine, which would forget the seedlings and reuse trays' numbers.
  claim every method { @machine.trays_fed >= old @machine.trays_fed }

  // Trays only come in when the client feeds them, and only go out when it collects them.
  claim every method except [feed] { @machine.trays_fed == old @machine.trays_fed }
  claim every method except [collect] {
    @machine.trays_fed - @machine.trays.size == old @machine.trays_fed - old @machine.trays.size
  }

  // Only the client finishes a lot.
  claim every method except [finish_lot] {
    every name in @policy.finished_lots { (old @policy.finished_lots).has(name) }
  }

  // Only the client causes a fault, and only a step or a cull discards a good seedling.
  claim every method except [set_condition] {
    every gripper, condition in @machine.conditions {
      condition is :working or (old @machine.conditions).get(gripper) == condition
    }
  }
  claim every method except [step, cull] {
    every lot: Lot {
      @machine.dropped_or_culled_count(lot) == old @machine.dropped_or_culled_count(lot)
    }
  }

  // A lot is never changed or reopened.
  claim every method {
    every name, lot in old @lots { @lots.get(name) == lot }
  }
  claim every method {
    every name in old @policy.finished_lots { @policy.finished_lots.has(name) }
  }

pub fn Robot.new() -> Robot { Robot {} }

pub fn Robot.set_up(edit self, bar: Bar, sparse_percent: Percent) {
  claim fails == (old @machine.trays_fed > 0)
  claim if fails { identical(self, old self) }
  claim if succeeds {
    @machine.bar == bar
      and @policy.sparse_percent == sparse_percent
      and every condition in @machine.conditions { condition is :working }
  }

  if @machine.trays_fed > 0 { fail Refusal.already_started }
  @machine = Machine(bar)
  @policy.sparse_percent = sparse_percent
}

pub fn Robot.declare_lot(edit self, lot: Lot) {
  claim succeeds == (not (old @lots).has(lot.name) and old @lots.size < 1_000)
  claim if fails { identical(self, old self) }
  claim if succeeds { @lots.get(lot.name) == lot }

  if @lots.has(lot.name) { fail Refusal.lot_exists }
  if @lots.size >= max_lots { fail Refusal.too_many_lots }
  @lots[lot.name] = lot
}

// Returns the new tray's number.
pub fn Robot.feed(edit self, lot_name: Name, rows: [List<Reading?>]) -> Int {
  // A tray is accepted if it has the shape of a lot that's still open, and there's room for it.
  claim succeeds
    == (@lots.get(lot_name) is some(lot)
      and not @policy.finished_lots.has(lot_name)
      and rows.size == lot.rows
      and (every row in rows { row.size == lot.columns })
      and old @machine.trays.size < 100)
  claim if fails { identical(self, old self) }

  // It joins the other trays with the next number, and the lot that was named.
  claim if succeeds {
    @machine.trays.last() is some(tray)
      and @machine.trays == old @machine.trays + [tray]
      and result == old @machine.trays_fed + 1
      and tray.number == result
      and tray.lot.name == lot_name
      and tray.is_as_described(rows)
  }

  lot = @lots.get(lot_name) else fail Refusal.no_such_lot
  if @policy.finished_lots.has(lot_name) { fail Refusal.lot_finished }
  if rows.size != lot.rows or rows.any(row => row.size != lot.columns) { fail Refusal.wrong_shape }
  if @machine.trays.size >= max_trays { fail Refusal.too_many_trays }
  proof rows_are_joined_in_order(rows, lot.columns)
  @machine.feed(lot, rows.flat_map(row => row))
}

proof fn rows_are_joined_in_order(rows: [List<Reading?>], columns: Int) {
  require every row in rows { row.size == columns }
  claim rows.flat_map(row => row).size == rows.size * columns
  claim every row in 0..rows.size {
    every column in 0..columns {
      rows.flat_map(cells => cells).get(row * columns + column) == some(rows[row][column])
    }
  }
}

pub fn Robot.finish_lot(edit self, lot_name: Name) {
  claim succeeds == @lots.has(lot_name)
  claim if fails { identical(self, old self) }
  claim every name: Name {
    @policy.finished_lots.has(name)
      == ((old @policy.finished_lots).has(name) or (succeeds and name == lot_name))
  }

  if not @lots.has(lot_name) { fail Refusal.no_such_lot }
  @policy.finished_lots.add(lot_name)
}

pub fn Robot.set_condition(edit self, gripper: Int, condition: Condition) {
  claim succeeds == (0 <= gripper < @machine.bar.grippers)
  claim if fails { identical(self, old self) }

  // It moves nothing, and only changes the gripper that was named. A slip doesn't mend a break.
  claim @machine.trays == old @machine.trays and @machine.grippers == old @machine.grippers
  claim every each_gripper, before in old @machine.conditions {
    is_changed = each_gripper == gripper and not (before is :broken and condition is :slipping)
    @machine.conditions[each_gripper] == if is_changed { condition } else { before }
  }

  if gripper < 0 or gripper >= @machine.bar.grippers { fail Refusal.no_such_gripper }
  @machine.set_condition(gripper, condition)
}

// The spot is none if the client's word wasn't a row and a column.
pub fn Robot.cull(edit self, number: Int, spot: Spot?) {
  // Any seedling in a graded tray can be culled, unless that would make the tray's outcome false.
  claim succeeds == any tray in old @machine.trays {
    tray.number == number
      and spot is some(at)
      and 0 <= at.row < tray.lot.rows
      and 0 <= at.column < tray.lot.columns
      and tray.cells.get(at.row * tray.lot.columns + at.column) is some(some(_))
      and tray.stage is not :ungraded | :released(:complete)
      and not (tray.stage is :released(:partial) and tray.seedling_count == 1)
  }

  claim if fails { identical(self, old self) }

  // It takes just the seedling that was named, and records it on that tray.
  claim @machine.grippers == old @machine.grippers
    and @machine.conditions == old @machine.conditions
  claim if succeeds {
    every each_slot, before in old @machine.trays {
      after = @machine.trays[each_slot]
      if before.number == number and spot is some(at) {
        after.is_after_cull(before, at.row * before.lot.columns + at.column)
      } else {
        after == before
      }
    }
  }

  slot = @machine.trays.find_where(tray => tray.number == number) else fail Refusal.no_such_tray
  named = spot else fail Refusal.no_such_cell
  cell = @machine.trays[slot].lot.cell_at(named) else fail Refusal.no_such_cell
  if not @machine.trays[slot].can_cull(cell) { fail Refusal.cannot_cull }
  @machine.cull(slot, cell)
}

spec fn Robot.work_left(self) -> Int {
  @lots.values().sum(lot => progress.work_left(@machine, lot))
}

pub type Step = acted(Event) | paused(Pause)

// Does the next thing that it can, or says why there's none.
pub fn Robot.step(edit self) -> Step {
  claim if result is :paused(_) {
    every held in @machine.grippers { held is none }
  }

  claim if result is :paused(:stalled) {
    every condition in @machine.conditions { condition is :broken }
  }

  // The seedlings that are dropped are just those that broken and slipping grippers held.
  claim every lot: Lot {
    @machine.dropped_or_culled_count(lot)
      == old @machine.dropped_or_culled_count(lot) + old @machine.due_drop_count(lot)
  }

  // Each goes on the donor's record. A slip is then over, and a break isn't.
  claim every gripper, before in old @machine.conditions {
    if (old @machine.grippers)[gripper] is some(picked) and before is not :working {
      @machine.has_dropped(picked)
        and @machine.conditions[gripper] == if before is :slipping { :working } else { before }
    } else {
      @machine.conditions[gripper] == before
    }
  }

  // A broken gripper never picks, and what it held was dropped and not planted.
  claim every gripper, condition in @machine.conditions {
    if condition is :broken { @machine.grippers[gripper] is none }
  }

  // When it's idle, each finished lot has yielded all the complete trays that it can.
  claim if result is :paused(:idle) {
    every name, lot in @lots {
      if @policy.finished_lots.has(name) {
        @machine.unreleased_count(lot) == 0
          and @machine.released_count(lot, :complete) == @machine.good_left(lot) / lot.cell_count()
      }
    }
  }

  // It doesn't jam. When it's idle, the client can feed a tray or collect one, unless there's no
  // tray that another could fill.
  claim if result is :paused(:idle) {
    @machine.trays.size < 100
      or @machine.trays.any(tray => tray.stage is :released(_))
      or every tray in @machine.trays { @machine.unreleased_count(tray.lot) == 1 }
  }

  // It can't go on forever, since the work that's left is never negative.
  claim if result is :acted(_) { 0 <= @work_left() < old @work_left() }

  match schedule.choose(@machine, @policy) {
    :act(action) => :acted(@machine.perform(action))
    :pause(pause) => :paused(pause)
  }
}

pub fn Robot.collect(edit self) -> Tray? {
  // The only tray that leaves is the one that the client is given.
  claim (result is not none) == (old @machine.trays).any(tray => tray.stage is :released(_))
  claim if result is some(tray) {
    (old @machine.trays).has(tray) and not @machine.trays.has(tray)
  }

  claim @machine.trays.size == old @machine.trays.size - Int(result is not none)

  @machine.collect()
}

pub fn Robot.tray(self, number: Int) -> read Tray {
  claim succeeds == @machine.trays.any(tray => tray.number == number)
  claim if succeeds { result.number == number and @machine.trays.has(result) }

  @machine.trays.first_where(tray => tray.number == number) else fail Refusal.no_such_tray
}
