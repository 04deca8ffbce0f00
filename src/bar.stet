// The bar that links the grippers. It lies along one row of a tray, and may overhang either end.
import ./lots { Lot }

const max_grippers = 16

// Neighboring grippers are `spacing` columns apart. The bar is no longer than the widest tray.
pub data Bar { grippers: Int, spacing: Int } where can_build(grippers, spacing)

pub fn can_build(grippers: Int, spacing: Int) -> Bool {
  1 <= grippers <= max_grippers
    and 1 <= spacing < lots.max_side
    and (grippers - 1) * spacing < lots.max_side
}

pub type Condition =
  | working
  | slipping  // It will drop one seedling, and is then working again.
  | broken    // It drops what it holds, and picks nothing until it's repaired.

// Where the first gripper is. Its column is negative if it overhangs the start of the row.
pub data Position { row: Int, column: Int }
  where 0 <= row < lots.max_side and -lots.max_side < column < lots.max_side

// Returns none if the gripper isn't over the tray.
pub fn Bar.cell_under(self, gripper: Int, position: Position, lot: Lot) -> Int? {
  require 0 <= gripper < @grippers
  claim if result is some(cell) { 0 <= cell < lot.cell_count() }

  // A gripper that overhangs one row never reaches into the next.
  claim if result is some(cell) {
    cell / lot.columns == position.row
      and cell % lot.columns == position.column + gripper * @spacing
  }

  claim (result is not none)
    == (position.row < lot.rows and 0 <= position.column + gripper * @spacing < lot.columns)

  column = position.column + gripper * @spacing
  if position.row >= lot.rows or column < 0 or column >= lot.columns { return none }
  position.row * lot.columns + column
}

// Every position in which some part of the bar is over a tray of this lot.
pub fn Bar.positions(self, lot: Lot) -> List<Position> {
  overhang = (@grippers - 1) * @spacing
  var positions = List<Position>()
  for row in 0..lot.rows {
    for column in -overhang..lot.columns { positions.push(Position { row, column }) }
  }

  positions
}

// The bar goes down once over a donor, and these grippers close.
pub data Pick { position: Position, grippers: List<Int> }
