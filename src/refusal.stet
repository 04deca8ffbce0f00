// Why a command was refused. The client is sent the case's name and its explanation.
pub table Refusal | explanation: Str {
  unknown_command | "there is no such command"
  bad_arguments   | "the command has too many or too few arguments"
  bad_name        | "a name is 1 to 32 letters, digits, hyphens and underscores"
  bad_number      | "a number is malformed or out of range"
  already_started | "the setup cannot change once a tray has been fed in"
  lot_exists      | "a lot already has that name"
  too_many_lots   | "the robot has no room for another lot"
  no_such_lot     | "no lot has that name"
  lot_finished    | "the lot is finished, and takes no more trays"
  bad_cell        | "a cell is SPECIES:AREA, or a dot if it is empty"
  wrong_shape     | "the tray does not have its lot's rows and columns"
  too_many_trays  | "the robot has no room for another tray"
  no_such_tray    | "no tray in the robot has that number"
  no_such_gripper | "no gripper on the bar has that number"
  no_such_cell    | "the tray has no cell of that name"
  cannot_cull     | "the cell is empty, or the tray is ungraded or would not match its outcome"
}
