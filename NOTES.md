# Notes

## Open questions
- **Is a negative number a whole number?** Here it isn't, so `BREAK -1` gets `bad_number`, as `MAP -1`
  does. A number that's all digits gets `no_such_gripper` however long it is, though `MAP` gives
  `bad_number` for one over 2^63 - 1.
- **Should a tray's record of drops have a limit?** Here it has none. A tray that's refilled and made
  the donor again and again keeps every drop until it's collected, so hundreds of thousands of them
  would use up the connection's 96 MB and end it.

## Rules that must always hold
1. No seedling is lost or counted twice. Each is in a tray, in a gripper or recorded as discarded.
2. Nothing is planted into an occupied cell.
3. Seed lots are never mixed.
4. A tray leaves as complete only when every cell holds a seedling that meets the grade.
5. A seedling that meets the grade is only ever lost by a drop that the client caused. Each one
   dropped is recorded once, with its true origin, and is never planted.
6. A tray's map gives the true origin of every seedling that was moved.
7. When the robot is idle, each finished lot has yielded as many complete trays as its good,
   undropped seedlings can fill. A stall never lets a tray out early.
8. The robot never waits for a tray that it has no room for, if it could release one by going on.
9. A broken gripper never picks or plants.
10. No run is endless, whatever the faults.

## Other rules
- A drop comes before anything else, and then the rest of the trip. Then full and empty trays are
  released, then new trays are graded, each oldest first. Then, of the lots that have work that the
  robot can do, the one with the oldest unreleased tray gets the next action.
- Between trays that are equally full, the older is chosen, first to be filled and then to give.
- Between picks or stops that are equally good, the bar goes to the first row, and then as far toward
  the first column as it can.
- A slip waits for as long as its gripper is empty. Breaking or repairing the gripper cancels it.
- A seedling of another species is discarded as `wrong_species`, whatever its leaf area.
- A robot with 100 trays that are all of different lots takes no more until the client finishes a lot.
- Each lot keeps its donor while other lots are worked on.
- A seedling that's moved twice still shows the cell that it was fed in at.
- A lot can't be changed, reopened or declared again. Finishing it twice is harmless.
- A tray's number is never used again on its connection, and a refused tray takes none.
- Once a tray is collected, the robot keeps only its totals.
- A blank line is ignored, and gets no reply.
- A last line with no line ending isn't run, since it may have been cut short.
- A client that sends much more than 8 MB without reading is cut off after an hour.
