# Notes

## Open questions
- **Can a released tray be culled?** The ticket doesn't say. Here a complete one can't, since it would
  leave as complete with a gap, against rule 4. A partial one can, but not its last seedling, since a
  partial tray is never empty. Both refusals are `cannot_cull`.
- **Has a seedling been moved if it's back in the cell that it was fed in at?** Only culls can bring
  that about. Here it has, by rule 6, so its map shows its `@` origin, in a row or as a discard.
- **Should a connection that has ended wait until its replies are delivered?** Here it doesn't, as that
  could hold its place for an hour. So a client that closes its sending side, and then reads nothing
  for several minutes, can lose replies, and with them the `BYE` of rule 15.

## Rules that must always hold
1. No seedling is lost or counted twice. Each is in a tray, in a gripper or recorded as discarded.
2. Nothing is planted into an occupied cell.
3. Seed lots are never mixed.
4. A tray leaves as complete only when every cell holds a seedling that meets the grade.
5. A seedling that meets the grade is only ever lost by a drop that the client caused. Each one
   dropped is recorded once, with its true origin, and is never planted. A culled seedling no longer
   counts as meeting the grade.
6. A tray's map gives the true origin of every seedling that was moved.
7. When the robot is idle, each finished lot has yielded as many complete trays as its good,
   undropped and unculled seedlings can fill. A stall never lets a tray out early.
8. The robot never waits for a tray that it has no room for, if it could release one by going on.
9. A broken gripper never picks or plants.
10. No run is endless, whatever the faults.
11. An accepted cull removes just the seedling that was named, and a refused one changes nothing.
12. Each culled seedling is recorded once, with its true origin, and is never planted.
13. After a connection's first command, no refusal closes it, changes its robot or costs it a reply.
    Any line that begins with a command's word is a command, even if it's refused.
14. Nothing runs on a connection that begins with an unknown command.
15. A line with no ending is never run. If it isn't blank, a client that closes its sending side on an
    open connection is told.

## Other rules
- A drop comes before anything else, and then the rest of the trip. Then full and empty trays are
  released, then new trays are graded, each oldest first. Then, of the lots that have work that the
  robot can do, the one with the oldest unreleased tray gets the next action.
- Each stop goes to the lot's fullest waiting tray, so a cull can turn a trip to another tray.
- Between trays that are equally full, the older is chosen, first to be filled and then to give.
- Between picks or stops that are equally good, the bar goes to the first row, and then as far toward
  the first column as it can.
- A slip waits for as long as its gripper is empty. Breaking or repairing the gripper cancels it.
- A seedling of another species is discarded as `wrong_species`, whatever its leaf area.
- A robot with 100 trays that are all of different lots takes no more until the client finishes a lot.
- Each lot keeps its donor while other lots are worked on.
- A seedling that's moved twice still shows the cell that it was fed in at.
- A lot can't be changed, reopened or declared again. Finishing it twice is harmless.
- A tray's number is never used again on its connection, and a refused tray takes none.
- Once a tray is collected, the robot keeps only its totals.
- A negative number gets `bad_number`. A gripper's number that's all digits gets `no_such_gripper`
  however long it is, though a tray's gets `bad_number` if it's over 2^63 - 1.
- A cell's row and column may have leading zeros, like any other number, so `r01c02` is `r1c2`.
- A blank line is ignored, and gets no reply.
- A line that's too long gets `BYE line_too_long` even if it's blank. A carriage return at its end
  doesn't count toward its length, whether or not a newline follows.
- A client that sends much more than 8 MB without reading is cut off after an hour.
