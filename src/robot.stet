// One client's robot, and the commands that change it. A refused command changes nothing.
import ./lots { Lot, Name }
import ./refusal { Refusal }

const max_lots = 1_000

pub type Robot { lots: Map<Name, Lot> = Map() }

pub fn Robot.new() -> Robot { Robot {} }

pub fn Robot.declare_lot(edit self, lot: Lot) {
  claim if fails { identical(self, old self) }

  if @lots.has(lot.name) { fail Refusal.lot_exists }
  if @lots.size >= max_lots { fail Refusal.too_many_lots }
  @lots[lot.name] = lot
}
