# Notes

## Rules that must always hold
1. No seedling goes missing or is counted twice. Each is in a tray, in a gripper or recorded as
   discarded.
2. Nothing is planted into an occupied cell.
3. Seed lots are never mixed.
4. A tray leaves as complete only when every cell holds a seedling that meets the grade, and as partial
   only when it's neither full nor empty. So once a tray is released, a complete one can't be culled,
   and a partial one keeps its last seedling.
5. A seedling that passes grading is only discarded by a drop that the client caused, or by a cull that
   names it. It's then recorded once, with its true origin, and is never planted.
6. A tray's map gives the true origin of every seedling that was moved. That's the cell that it was fed
   in at, however often it has moved, and even if it's back in that cell.
7. When the robot is idle, each finished lot has yielded as many complete trays as its good,
   undropped and unculled seedlings can fill. A stall never lets a tray out early.
8. The robot never waits for a tray that it has no room for, if it could release one by going on.
9. A broken gripper never picks or plants.
10. No run is endless, whatever the faults.
11. No refusal changes the robot. Nor does one close the connection or cost it a reply, unless the
    connection begins with an unknown command, and then nothing runs on it. Any line that begins with a
    command's word is a command, even if it's refused.
12. A line with no ending is never run. If it isn't blank, a client that closes its sending side on an
    open connection is sent a `BYE` that says so. But a connection that has ended doesn't wait for its
    replies to be delivered, so a client that then reads nothing for minutes can lose them, and the
    `BYE` with them.

## Other rules
- A drop comes before anything else, and then the rest of the trip. Then full and empty trays are
  released, then new trays are graded, each oldest first. Then, of the lots that have work that the
  robot can do, the one with the oldest unreleased tray gets the next action.
- Between trays that are equally full, the older is chosen, first to be filled and then to give.
- Between picks or stops that are equally good, the bar goes to the first row, and then as far toward
  the first column as it can.
- A slip waits for as long as its gripper is empty. Breaking or repairing the gripper cancels it.
- A seedling of another species is discarded as `wrong_species`, whatever its leaf area.
- Each lot keeps its donor while other lots are worked on.
- Finishing a lot twice is harmless.
- A tray's number is never used again on its connection, and a refused tray takes none.
- Once a tray is collected, the robot keeps only its totals.
- A negative number gets `bad_number`. A gripper's number that's all digits gets `no_such_gripper`
  however long it is, though a tray's gets `bad_number` if it's over 2^63 - 1.
- A cell's row and column may have leading zeros, like any other number, so `r01c02` is `r1c2`.
