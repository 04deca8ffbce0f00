// Decides what the machine does next. The choice depends only on how things stand now, so a client
// can feed or collect trays between any two actions.
import ./machine { Action, Machine }

// Returns none if there's nothing to do.
pub fn next_action(machine: Machine) -> Action? {
  claim if result is some(action) { machine.allows(action) }

  if machine.trays.find_where(tray => tray.is_done()) is some(slot) {
    return Action { slot, job: :release }
  }

  slot = try machine.trays.find_where(tray => tray.stage is :ungraded)
  Action { slot, job: :grade }
}
