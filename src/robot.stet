// One client's robot, and the commands that change it. A refused command changes nothing.
import ./bar { Bar }
import ./lots { Lot, Name, Reading }
import ./machine { Event, Machine }
import ./refusal { Refusal }
import ./schedule { Percent, Policy }
import ./trays { Tray }

const max_lots = 1_000
const max_trays = 100  // In the machine at one time.

pub type Robot {
  pub readonly machine: Machine = Machine(Bar { grippers: 4, spacing: 1 }),
  policy: Policy = Policy {},
  lots: Map<Name, Lot> = Map(),
}

pub fn Robot.new() -> Robot { Robot {} }

pub fn Robot.set_up(edit self, bar: Bar, sparse_percent: Percent) {
  claim fails == (old @machine.trays_fed > 0)
  claim if fails { identical(self, old self) }

  if @machine.trays_fed > 0 { fail Refusal.already_started }
  @machine = Machine(bar)
  @policy.sparse_percent = sparse_percent
}

pub fn Robot.declare_lot(edit self, lot: Lot) {
  claim if fails { identical(self, old self) }

  if @lots.has(lot.name) { fail Refusal.lot_exists }
  if @lots.size >= max_lots { fail Refusal.too_many_lots }
  @lots[lot.name] = lot
}

// Returns the new tray's number.
pub fn Robot.feed(edit self, lot_name: Name, rows: [List<Reading?>]) -> Int {
  claim if fails { identical(self, old self) }

  lot = @lots.get(lot_name) else fail Refusal.no_such_lot
  if @policy.finished_lots.has(lot_name) { fail Refusal.lot_finished }
  if rows.size != lot.rows or rows.any(row => row.size != lot.columns) { fail Refusal.wrong_shape }
  if @machine.trays.size >= max_trays { fail Refusal.too_many_trays }
  @machine.feed(lot, rows.flat_map(row => row))
}

pub fn Robot.finish_lot(edit self, lot_name: Name) {
  claim if fails { identical(self, old self) }

  if not @lots.has(lot_name) { fail Refusal.no_such_lot }
  @policy.finished_lots.add(lot_name)
}

// Does the next thing that there is to do, or returns none if the robot is idle.
pub fn Robot.step(edit self) -> Event? {
  action = try schedule.next_action(@machine, @policy)
  @machine.perform(action)
}

pub fn Robot.collect(edit self) -> Tray? { @machine.collect() }

pub fn Robot.tray(self, number: Int) -> read Tray {
  @machine.trays.first_where(tray => tray.number == number) else fail Refusal.no_such_tray
}
