# Seedling Tray Gap Filler

A TCP server that simulates a nursery robot. Test software feeds in trays. The robot grades them,
blows out the failures, fills the gaps from a donor tray with a row of linked grippers, and returns
maps that give the origin of every moved seedling. The client can make grippers break or slip, and
the robot works around them. It can also cull a seedling by hand, as an inspector would.

    stet build
    tmp/main --listen 127.0.0.1:7000

Each connection has a robot of its own, which ends with it. The same commands always get the same
replies. There's no sign-in, so listen only where your test software runs.

## A session
Connect with `nc 127.0.0.1 7000` or the like, and send what follows each `>`.

    > LOT P27 pine 300 2 4
    OK
    > TRAY P27 pine:410 pine:80 pine:430 . / pine:450 pine:460 birch:900 pine:480
    OK 1
    > TRAY P27 pine:510 . . pine:20 / pine:550 pine:560 pine:570 .
    OK 2
    > RUN
    GRADE 1 kept=5 discarded=2
    GRADE 2 kept=4 discarded=1
    DONOR 2 sparse
    PICK 2 g2=r2c1 g3=r2c2 g4=r2c3
    PLANT 1 g2=r1c2 g4=r1c4
    PLANT 1 g3=r2c3
    RELEASE 1 complete
    OK idle
    > COLLECT
    TRAY 1 P27 complete 8/8
    ROW 1 pine:410 pine:550@t2r2c1 pine:430 pine:570@t2r2c3
    ROW 2 pine:450 pine:460 pine:560@t2r2c2 pine:480
    DISCARD r1c2 pine:80 weak
    DISCARD r2c3 birch:900 wrong_species
    OK
    > STATUS
    TRAY 2 P27 donor 1/8
    SEEDLINGS fed=12 trays=1 grippers=0 discarded=3 collected=8
    OK

## The protocol
A command is one line of words, and case matters. Its reply is any number of lines of data, and then
`OK …` or `ERR code explanation`. Trays, rows, columns and grippers are numbered from 1.

| Command | What it does |
|-|-|
| `SETUP grippers spacing sparse` | Sets the number of grippers, how many columns apart they are, and the percentage full at or below which a tray is sparse. It's only allowed before the first tray, and fits a new bar with every gripper working. The default is `4 1 50`. |
| `LOT name species min-area rows columns` | Declares a seed lot. Its grade is that species, with at least that leaf area in whole mm². |
| `TRAY lot cells…` | Feeds in a tray, and replies `OK number`. A cell is `species:area`, or `.` if it's empty. The word `/` goes between rows. |
| `FINISH lot` | Says that no more of the lot is coming, so that the robot can use up what's left. |
| `STEP` | Does one action and reports it, or replies `OK idle` or `OK stalled`. The robot only moves on `STEP` and `RUN`. |
| `RUN` | Steps until there's nothing that it can do, and ends with `OK idle` or `OK stalled`. |
| `COLLECT` | Takes out the released tray with the lowest number and returns its map, or replies `OK none`. |
| `MAP tray` | Returns the map of a tray that's still in the robot. |
| `STATUS` | Lists the trays, a `GRIPPER number seedling` line for each loaded gripper, a `FAULT number broken` or `FAULT number slipping` line for each faulty one, and the totals. |
| `BREAK gripper` | Makes it broken, until it's repaired. |
| `SLIP gripper` | Makes it slipping, unless it's broken. It drops one seedling, and is then working again. |
| `REPAIR gripper` | Makes it working, whatever it was. |
| `CULL tray cell` | Takes the seedling out of a cell such as `r2c3`, and discards it. |
| `QUIT` | Closes the connection. |

| Action | What happened |
|-|-|
| `GRADE tray kept=n discarded=n` | The failures were blown out. |
| `DONOR tray reason` | It became its lot's donor. The reason is `sparse`, `crowded` or `finishing`. |
| `REQUEUE tray` | The donor went back to wait, as it was fuller than the tray that it would fill. |
| `PICK tray g2=r2c1 …` | The bar went down once, and these grippers took these cells' seedlings. |
| `PLANT tray g2=r1c2 …` | The bar went down once, and these grippers planted these cells. |
| `DROP tray g2=r2c1 …` | These grippers dropped the seedlings that they had picked from these cells of this donor. |
| `RELEASE tray outcome` | It's ready to collect, as `complete`, `partial` or `empty`. |

A map begins with `TRAY number lot stage seedlings/cells`. The stage is `ungraded`, `waiting`,
`donor` or an outcome. In a row, `@t2r2c1` marks a seedling that was fed in at tray 2, row 2,
column 1. The `DISCARD` lines record what was blown out of this tray, as `weak` or `wrong_species`.
After those come the seedlings that were `culled` from it, or picked from it and `dropped`, in the
order that those happened, and within one drop by gripper. Each has the cell that it was taken from,
and its `@` origin if it had been moved before, as in `DISCARD r1c1 pine:550@t2r1c5 dropped`. The
totals count them as discarded.

A client may send up to 8 MB ahead of the replies that it has read. With a longer script it has to
read as it sends, or each side may wait for the other.

src/refusal.stet lists the `ERR` codes. A refused command changes nothing, and leaves the connection
open. The one exception is `unknown_command` for the first line that isn't blank, which closes it, to
turn away a client that speaks another protocol. One that begins with an HTTP request gets no reply.

`BYE` closes the connection too. It's followed by `busy`, `idle` (after an hour, or if a line takes
over 30 seconds to arrive), `line_too_long`, `unended_line` or `shutting_down`. A client also has an
hour to go on reading a long reply, and is then cut off with no `BYE`.

A line with no ending is never run, since it may have been cut short. If a client closes its sending
side after one that isn't blank, it gets all the earlier replies and then `BYE unended_line`. A line
that's too long gets just `BYE line_too_long`, ended or not. Whatever follows `QUIT` or an unknown
first command is ignored.

A client that goes on sending after `QUIT` or a `BYE` may be reset, and lose the replies that it
hasn't read, including the maps of collected trays. So may one that leaves replies unread for minutes
after those, or after closing its sending side, since the system only keeps a closed connection's
replies for so long. In one trial on Linux, a pause of 3 minutes lost nothing, and one of 7 did.

A robot takes 1,000 lots, and holds 100 uncollected trays of up to 32 by 32 cells. It has up to 16
grippers, which span at most 32 columns. A name is up to 32 letters, digits, hyphens and
underscores, and a line up to 64 KB. A robot that's full of the largest trays takes about 25 MB.

The slowest `RUN` that's known has taken from 5 to 12 seconds, depending on the machine and its load.
That's a measurement and not a bound, so leave a wide margin in a timeout. It has `SETUP 16 1 50` and
a finished lot of 100 trays of 32 by 32, whose seedlings and gaps are in patterns that repeat. In the
first 33, each row is its own random pattern of 8 good seedlings in 16 cells, twice over. The other
67 are full, except that columns 1, 5, 9 and so on are empty.

A tray's records of drops and culls have no limit of their own, and are kept until it's collected.
The connection's 96 MB of memory bounds both, and the connection ends if that's used up.

## How the robot decides
**Trays.** Within a lot, it fills the fullest tray first. When it needs a donor, it takes the
sparsest tray, if that's sparse. Otherwise it waits for a sparse one to arrive, and it doesn't fill a
tray that's sparse itself. It doesn't wait while the lot is crowded, or once it's finished. Then it
fills the fullest, and takes the sparsest if it needs a donor, however full each is. A lot is crowded
while it has four or more graded trays unreleased. Every lot is while the robot has 100 of those,
since no other tray can arrive.

A tray stays the donor, even if a sparser one arrives, until it's released or it's fuller than the
tray that it would fill. Only a finished lot's last tray leaves as partial.

**Trips.** The grippers are on one bar, which lies along a row and may overhang the tray. A trip is
one pick, and then as many stops as it takes to plant the load, each of which plants all that one
stop can. No other pick from that donor would fill more of that tray's gaps.

To choose among such picks, the robot rehearses planting everything that's under the grippers at each
position over the donor, and takes the load that needed the fewest stops. If that's more seedlings
than there are gaps, it leaves behind those that the rehearsal didn't plant.

So a trip doesn't always have the fewest stops possible. Leaving other seedlings behind, or choosing
a stop differently, can sometimes save one. Nor does the robot plan beyond that trip.

**Faults.** `BREAK`, `SLIP` and `REPAIR` may come at any time, and move nothing by themselves. A pick
is chosen as though the broken grippers were missing from the bar, but a slip can't be foreseen.
Whenever broken or slipping grippers hold seedlings, the next action is that they all drop them. The
trip goes on with what's still held, and later trips fill the gaps that are left.

With every gripper broken, the robot passes over each lot whose next action is a pick. Once there's
nothing else to do, it's *stalled* if a pick is waiting, and otherwise *idle*. A repair lets it go on.

**Culls.** `CULL` may come between any two actions, and does nothing but take out that seedling,
which no longer counts as meeting the grade. Its gap is like any other. Each stop goes to the lot's
fullest waiting tray, so a cull can turn a trip to another tray.

A tray's number is refused as for `MAP`, and then a word that isn't one of its cells gets
`no_such_cell`. A cull gets `cannot_cull` if the cell is empty, if the tray is ungraded or has been
released as complete, or if it's the last seedling of a tray that has been released as partial.

## What's proved
The proofs cover what the robot does with each command, and three rules about connections. Parsing the
command, passing it to the robot and writing the reply are only tested.

The rules hold for as long as the connection lasts. It isn't proved that every command gets a reply:
the connection ends, and its robot is lost, if it runs out of memory or one of the checks below fails.

**Seedlings.** These hold whatever is fed in, and whichever moves are chosen.
- Every seedling that was fed in is in exactly one place: a tray's cell, a gripper or a tray's
  discards, which include its drops and culls. It keeps its lot, species, leaf area and origin, and
  only leaves in a collected tray.
- Nothing is planted into an occupied cell.
- A tray only holds seedlings of its own lot, and the grippers hold one lot at a time.
- A tray leaves as complete only if every cell has a seedling that meets the grade.
- A seedling that meets the grade is never blown out.
- The totals are true counts, and add up to the number fed in.

**Faults.**
- Only the client makes a gripper broken or slipping. A fault or a repair is accepted exactly when
  its gripper is on the bar. It changes no other gripper, and moves no seedling.
- Each step drops just the seedlings that broken and slipping grippers held, and no other command
  drops any. Each is recorded once, on its lot's donor, with the cell that it was picked from, and is
  never planted.
- A broken gripper never picks or plants, and no step or `SLIP` mends it. A slip ends with its drop.
- An accepted `SETUP` leaves every gripper working.

**Culls.**
- Any seedling in a graded tray can be culled, except one in a tray released as complete, or the
  last one in a tray released as partial. Every other cull is refused.
- A cull takes just the named seedling, and changes no other cell, no tray's stage and no gripper.
- The seedling is recorded once, after that tray's earlier drops and culls, with its cell and its
  origin. It's never planted.

**Commands.**
- A tray is accepted exactly when its lot is declared and unfinished, it has that lot's rows and
  columns, and the robot holds fewer than 100. It gets the next number and the lot that was named.
  Each cell holds what was described at that row and column, which becomes that seedling's origin.
- Only `TRAY` adds a tray, only `COLLECT` removes one, and only `FINISH` finishes a lot.
- A lot is never changed or reopened, and no two lots share a name.
- `COLLECT` takes the released tray with the lowest number, if there is one, and no other.
- A `SETUP`, `LOT`, `TRAY`, `FINISH`, `CULL`, fault or repair that the robot refuses changes nothing.

**Getting the work done.**
- A run can't go on taking actions forever, whatever the faults. src/progress.stet says why.
- The robot only stalls if every gripper is broken and empty.
- When the robot is idle, its grippers are empty and every tray of a finished lot has been released.
  Each finished lot has then yielded as many complete trays as its good seedlings can fill, not
  counting seedlings that were dropped or culled.
- When the robot is idle, it has room for a tray or has one to collect, unless its 100 trays are all
  of different lots.
- A tray only leaves as partial if its lot is finished and it's the last of that lot to be released.
  So a lot has at most one, and it's neither full nor empty.

**Connections.** Which lines count as blank, as `QUIT` or as unknown commands is only tested.
- No refusal makes the server hang up, except that of an unknown command on the first line that isn't
  blank. That the client then gets every reply is only tested.
- Nothing runs on a connection that begins with an unknown command.
- A line with no ending is never run. That the client is told is only tested.

## What's checked as it runs
All that's proved of the planner, which chooses the picks and stops, is that it picks with no broken
gripper. So every trip is checked: a gripper only closes on a seedling, a load has a tray with gaps
to go to, and each pick and each stop moves at least one seedling. A bug there would end that
connection.

## What's only tested
- That those checks never fail, and that the planner always comes to an answer.
- Which pick and which stops are chosen. Random trips are compared with those of a slow, plain
  planner, in src/plain_planner.tests.
- Which lot, donor and tray come next, when the robot waits, and that a stall has a pick waiting.
  src/audit.tests runs random sessions, with up to 32 rows or 32 columns, some that fill the robot,
  some with faults and culls, and one with trays of the largest size. Every action has to be the one
  that src/plain_schedule.tests and the plain planner choose.
- Reading commands, passing them to the robot and writing replies. That includes the rows, columns
  and origins that a map prints, which seedlings it shows as moved, the order of its drops and culls,
  what a `DROP` line names, and which code a refusal gets. The audit replays the actions from their
  text, and checks each collected map and status by them.
- Connections: that each has its own robot, the limits on time, on a line's length and on sending
  ahead, turning a client away when the server is full, and shutting down. Random scripts check that
  a refused line changes no other reply, and that one that's cut short gets its `BYE`. The time and
  memory given above were measured by hand.
