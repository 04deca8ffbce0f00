# Notes

## Open questions
SPEC.md is a brief, so these were decided without the owner.

- **Should a robot outlive its connection?** Here each connection has a robot of its own, so that
  tests can't disturb each other. Nothing is saved, and the simulation ends with the connection.
- **What is a seed lot?** Cells only have a species and a leaf area, but two lots can be of one
  species. So the client declares each lot, and names it for each tray. A lot has one species and
  one size of tray.
- **What is the grade?** A seedling passes if it's of its lot's species, and has at least the lot's
  minimum leaf area. One of another species is discarded however large it is.
- **What happens to a lot's last seedlings, which can't fill a tray?** They leave in a tray that's
  marked partial, and only once the client has said that the lot is finished.
- **How are the grippers linked?** They're fixed along one bar, so they travel and go down together,
  but each opens and closes by itself.
- **Does a trip need the fewest stops possible?** Here it doesn't always have them, as README.md
  explains. On random trays of 5 by 8 cells, one stop could have been saved on about 1 trip in 600
  with four grippers, and 1 in 100 with eight. Searching for it would make each pick slower.
- **What if the robot fills up with 100 trays that are all of different lots?** None can fill another,
  so it takes no more until the client finishes a lot. The alternatives are to let a partial tray out
  early, or to keep room for a second tray.
- **Is 8 MB enough for a client to send ahead?** One that sends much more without reading stalls, and
  is cut off after an hour. A higher limit would mean that fewer connections fit in memory.

## Rules that must always hold
1. No seedling is lost or counted twice. Each is in a tray, in a gripper or recorded as discarded.
2. Nothing is planted into an occupied cell.
3. Seed lots are never mixed.
4. A tray leaves as complete only when every cell holds a seedling that meets the grade.
5. A seedling that meets the grade is never thrown away.
6. A tray's map gives the true origin of every seedling that was moved.
7. A finished lot yields as many complete trays as its good seedlings can fill.
8. The robot never waits for a tray that it has no room for, if it could release one by going on.

## Other rules
- A trip is finished before anything else. Then full and empty trays are released, then new trays
  are graded, each oldest first. Then, of the lots that have work to do, the one with the oldest
  unreleased tray gets the next action.
- Between trays that are equally full, the older is chosen, first to be filled and then to give.
- Between picks or stops that are equally good, the bar goes to the first row, and then as far toward
  the first column as it can.
- Each lot keeps its donor while other lots are worked on.
- A seedling that's moved twice still shows the cell that it was fed in at.
- A lot can't be changed, reopened or declared again. Finishing it twice is harmless.
- A tray's number is never used again on its connection, and a refused tray takes none.
- Once a tray is collected, the robot keeps only its totals.
- A blank line is ignored, and gets no reply.
- A last line with no line ending isn't run, since it may have been cut short.
