# Seedling Tray Gap Filler

A tree nursery wants to send only full trays of good seedlings to its planting crews. This program
simulates the robot that sees to that, so that test software can drive it over TCP. The client
describes each tray. The robot blows out the seedlings that fail the grade, fills the gaps from other
trays, and returns maps that say where every moved seedling came from. The client can also make
grippers break or slip, and cull a seedling by hand, as an inspector would.

## The words it uses
- A **tray** is a grid of cells. Each cell holds one seedling, or is a **gap**.
- A **lot** is a batch of seed of one species, sown in trays of one size. Seedlings only move between
  trays of the same lot. The client **finishes** a lot to say that no more of its trays are coming.
- A seedling meets its lot's **grade** if it's of that species and has enough leaf area.
- A **donor** is a tray whose seedlings are taken to fill the gaps in others. It's usually a **sparse**
  tray, which by default is one that's at most half full.
- The **grippers** each hold one seedling. They're fixed to one **bar**, so they move together. The bar
  lies along a row of a tray, and may overhang it.
- A **trip** carries a load of seedlings from the donor. It begins with a **pick**, in which the bar
  goes down once to take the load. At each **stop** after that, the bar goes down over another tray and
  plants some of the load, until none is left.
- The robot **releases** a tray when it's done with it, and the client can then **collect** it.

## Filling a tray
Build the server and start it. There's no sign-in, so listen only where your test software runs.

```sh
stet build
tmp/main --listen 127.0.0.1:7000
```

Then run this in bash, in another terminal. It declares a lot of pine, whose seedlings need 300 mm² of
leaf and whose trays have 2 rows of 4 cells. It feeds in two trays, runs the robot, and collects the
tray that was filled. You could also type the commands into `nc 127.0.0.1 7000`.

```bash
exec 3<>/dev/tcp/127.0.0.1/7000
cat >&3 <<END
LOT P27 pine 300 2 4
TRAY P27 pine:410 pine:80 pine:430 . / pine:450 pine:460 birch:900 pine:480
TRAY P27 pine:510 . . pine:20 / pine:550 pine:560 pine:570 .
RUN
COLLECT
STATUS
QUIT
END
cat <&3
```

It prints these replies.

```text
OK
OK 1
OK 2
GRADE 1 kept=5 discarded=2
GRADE 2 kept=4 discarded=1
DONOR 2 sparse
PICK 2 g2=r2c1 g3=r2c2 g4=r2c3
PLANT 1 g2=r1c2 g4=r1c4
PLANT 1 g3=r2c3
RELEASE 1 complete
OK idle
TRAY 1 P27 complete 8/8
ROW 1 pine:410 pine:550@t2r2c1 pine:430 pine:570@t2r2c3
ROW 2 pine:450 pine:460 pine:560@t2r2c2 pine:480
DISCARD r1c2 pine:80 weak
DISCARD r2c3 birch:900 wrong_species
OK
TRAY 2 P27 donor 1/8
SEEDLINGS fed=12 trays=1 grippers=0 discarded=3 collected=8
OK
OK
```

Grading left tray 1 with three gaps, and tray 2 half full, so tray 2 became the donor. One trip with
two stops filled all three. On the map, `pine:550@t2r2c1` is a seedling that came from tray 2, row 2,
column 1. The donor keeps its last seedling for the lot's next tray. If there are no more,
`FINISH P27` and another `RUN` release it.

## The protocol
Each connection has a robot of its own, which ends with it. The same commands always get the same
replies.

A command is one line of words, and case matters. A blank line is ignored, and gets no reply. A
command's reply is any number of lines of data, and then `OK …` or `ERR code explanation`.
src/refusal.stet lists the codes. A refused command changes nothing. Trays, rows, columns and grippers
are numbered from 1.

| Command | What it does |
|-|-|
| `SETUP grippers spacing sparse` | Sets the number of grippers, how many columns apart they are, and the percentage full at or below which a tray is sparse. It's only allowed before the first tray, and fits a new bar with every gripper working. The default is `4 1 50`. |
| `LOT name species min-area rows columns` | Declares a seed lot. Its grade is that species, with at least that leaf area in whole mm². |
| `TRAY lot cells…` | Feeds in a tray, and replies `OK number`. A cell is `species:area`, or `.` if it's empty. The word `/` goes between rows. |
| `FINISH lot` | Says that no more of the lot is coming, so that the robot can use up what's left. |
| `STEP` | Does one action and reports it, or replies `OK idle` or `OK stalled`. The robot only moves on `STEP` and `RUN`. |
| `RUN` | Steps until there's nothing that it can do, and ends with `OK idle` or `OK stalled`. |
| `COLLECT` | Takes out the released tray with the lowest number and returns its map, or replies `OK none`. |
| `MAP tray` | Returns the map of a tray that's still in the robot. |
| `STATUS` | Lists the trays, a `GRIPPER number seedling` line for each loaded gripper, a `FAULT number broken` or `FAULT number slipping` line for each faulty one, and the totals. |
| `BREAK gripper` | Makes it broken, until it's repaired. |
| `SLIP gripper` | Makes it slipping, unless it's broken. It drops one seedling, and is then working again. |
| `REPAIR gripper` | Makes it working, whatever it was. |
| `CULL tray cell` | Takes the seedling out of a cell such as `r2c3`, and discards it. |
| `QUIT` | Closes the connection. |

`STEP` and `RUN` report each action on a line of its own.

| Action | What happened |
|-|-|
| `GRADE tray kept=n discarded=n` | The failures were blown out. |
| `DONOR tray reason` | It became its lot's donor. The reason is `sparse`, `crowded` or `finishing`. |
| `REQUEUE tray` | The donor went back to wait, as it was fuller than the tray that it would fill. |
| `PICK tray g2=r2c1 …` | The bar went down once, and these grippers took these cells' seedlings. |
| `PLANT tray g2=r1c2 …` | The bar went down once, and these grippers planted these cells. |
| `DROP tray g2=r2c1 …` | These grippers dropped the seedlings that they had picked from these cells of this donor. |
| `RELEASE tray outcome` | It's ready to collect, as `complete`, `partial` or `empty`. |

A map begins with `TRAY number lot stage seedlings/cells`. The stage is `ungraded`, `waiting`,
`donor` or an outcome. A `ROW` line follows for each row. A seedling that has been moved has `@` and
its origin after it, which is the tray and the cell that it was fed in at.

The map's `DISCARD` lines first record what was blown out of this tray, as `weak` or `wrong_species`.
After those come the seedlings that were `culled` from it, or picked from it and `dropped`, in the
order that those happened, and within one drop by gripper. Each has the cell that it was taken from,
and its origin if it had been moved before, as in `DISCARD r1c1 pine:550@t2r1c5 dropped`. The totals
count all four kinds as discarded.

### Limits
- A robot takes 1,000 lots. Finished ones still count, so a longer test has to connect again.
- It holds 100 uncollected trays, of up to 32 by 32 cells. If those are all unreleased and of different
  lots, none can fill another, so the client has to finish a lot to make room.
- It has up to 16 grippers, which span at most 32 columns.
- A name is up to 32 letters, digits, hyphens and underscores.
- A line is up to 64 KB. A carriage return at its end doesn't count, whether or not a newline follows.
- A client may send up to 8 MB ahead of the replies that it has read. With a longer script it has to
  read as it sends, or each side may wait for the other until the client is cut off.
- A connection has 96 MB of memory, and a robot that's full of the largest trays takes about 25 MB. A
  tray's records of drops and culls have no other limit, and are kept until it's collected.
- The server takes as many connections as fit in its memory, and one client may hold them all.

The slowest `RUN` that's known has taken from 5 to 12 seconds, depending on the machine and its load.
That's a measurement and not a bound, so leave a wide margin in a timeout. It has `SETUP 16 1 50` and
a finished lot of 100 trays of 32 by 32, whose seedlings and gaps are in patterns that repeat. In the
first 33, each row is its own random pattern of 8 good seedlings in 16 cells, twice over. The other
67 are full, except that columns 1, 5, 9 and so on are empty.

### How a connection ends
The robot is lost with its connection, along with any trays that weren't collected.

| What happens | The last that the client is sent |
|-|-|
| The client sends `QUIT`. Whatever follows is ignored. | `OK` |
| It closes its sending side after a whole line, or a blank one. | The rest of its replies |
| It closes its sending side partway through a line. That line is never run, since it may have been cut short. | The earlier replies, and `BYE unended_line` |
| It sends a line that's too long, even one that's blank or has no ending. | The earlier replies, and `BYE line_too_long` |
| Its first line that isn't blank is an unknown command, so it may be speaking another protocol. Whatever follows is ignored. No other refusal ends a connection. | `ERR unknown_command …` |
| It begins with an HTTP request. | Nothing |
| It's silent for an hour, or one line takes over 30 seconds to arrive. | `BYE idle` |
| It reads nothing for an hour while the server is waiting to send. | No `BYE` |
| The connection runs out of memory, or one of the robot's checks on itself fails. | No `BYE` |
| The server has no room for it. | `BYE busy` |
| The server shuts down. | `BYE shutting_down` |

A connection that has ended doesn't wait for its replies to be delivered, so read them promptly. A
client that goes on sending after `QUIT` or a `BYE` may be reset, and lose the replies that it hasn't
read, including the maps of collected trays. So may one that leaves replies unread for minutes after
those, or after closing its sending side. In one trial on Linux, a pause of 3 minutes lost nothing,
and one of 7 did.

## How the robot decides
**Trays.** Within a lot, it fills the fullest tray first. When it needs a donor, it takes the
sparsest tray, if that's sparse. Otherwise it waits for a sparse one to arrive, and it doesn't fill a
tray that's sparse itself. It doesn't wait while the lot is crowded, or once it's finished. Then it
fills the fullest, and takes the sparsest if it needs a donor, however full each is. A lot is crowded
while it has four or more graded trays unreleased. Every lot is while the robot has 100 of those,
since no other tray can arrive.

A tray stays the donor, even if a sparser one arrives, until it's released or it's fuller than the
tray that it would fill. Only a finished lot's last tray leaves as partial.

**Trips.** The robot makes the pick that fills the most of the tray's gaps, of all that it could make
from that donor. Each stop then plants all that one stop can.

To choose among such picks, the robot rehearses planting everything that's under the grippers at each
position over the donor, and takes the load that needed the fewest stops. If that's more seedlings
than there are gaps, it leaves behind those that the rehearsal didn't plant.

So a trip doesn't always have the fewest stops possible. Leaving other seedlings behind, or choosing
a stop differently, can sometimes save one. Nor does the robot plan beyond that trip.

**Faults.** `BREAK`, `SLIP` and `REPAIR` may come at any time, and move nothing by themselves. A pick
is chosen as though the broken grippers were missing from the bar, but a slip can't be foreseen.
Whenever broken or slipping grippers hold seedlings, the next action is that they all drop them. The
trip goes on with what's still held, and later trips fill the gaps that are left.

With every gripper broken, the robot passes over each lot whose next action is a pick. Once there's
nothing else to do, it's *stalled* if a pick is waiting, and otherwise *idle*. A repair lets it go on.

**Culls.** `CULL` may come between any two actions, and does nothing but take out that seedling,
which no longer counts as meeting the grade. Its gap is like any other. Each stop goes to the lot's
fullest waiting tray, so a cull can turn a trip to another tray.

A tray's number is refused as for `MAP`, and then a word that isn't one of its cells gets
`no_such_cell`. A cull gets `cannot_cull` if the cell is empty, if the tray is ungraded or has been
released as complete, or if it's the last seedling of a tray that has been released as partial.

## What's proved
`stet prove` proves these rules for every input. They cover what the robot does with each command, and
three things about connections. They hold for as long as the connection lasts, and don't promise that
every command gets a reply.

**Seedlings.** These hold whatever is fed in, and whichever moves are chosen.
- Every seedling that was fed in is in exactly one place: a tray's cell, a gripper or a tray's
  discards, which include its drops and culls. It keeps its lot, species, leaf area and origin, and
  only leaves in a collected tray.
- Nothing is planted into an occupied cell.
- A tray only holds seedlings of its own lot, and the grippers hold one lot at a time.
- A tray leaves as complete only if every cell has a seedling that meets the grade.
- A seedling that meets the grade is never blown out.
- The totals are true counts, and add up to the number fed in.

**Faults.**
- Only the client makes a gripper broken or slipping. A fault or a repair is accepted exactly when
  its gripper is on the bar. It changes no other gripper, and moves no seedling.
- Each step drops just the seedlings that broken and slipping grippers held, and no other command
  drops any. Each is recorded once, on its lot's donor, with the cell that it was picked from, and is
  never planted.
- A broken gripper never picks or plants, and no step or `SLIP` mends it. A slip ends with its drop.
- An accepted `SETUP` leaves every gripper working.

**Culls.**
- Any seedling in a graded tray can be culled, except one in a tray released as complete, or the
  last one in a tray released as partial. Every other cull is refused.
- A cull takes just the named seedling, and changes no other cell, no tray's stage and no gripper.
- The seedling is recorded once, after that tray's earlier drops and culls, with its cell and its
  origin. It's never planted.

**Commands.**
- A tray is accepted exactly when its lot is declared and unfinished, it has that lot's rows and
  columns, and the robot holds fewer than 100. It gets the next number and the lot that was named.
  Each cell holds what was described at that row and column, which becomes that seedling's origin.
- Only `TRAY` adds a tray, only `COLLECT` removes one, and only `FINISH` finishes a lot.
- A lot is never changed or reopened, and no two lots share a name.
- `COLLECT` takes the released tray with the lowest number, if there is one, and no other.
- A `SETUP`, `LOT`, `TRAY`, `FINISH`, `CULL`, fault or repair that the robot refuses changes nothing.

**Getting the work done.**
- A run can't go on taking actions forever, whatever the faults. src/progress.stet says why.
- The robot only stalls if every gripper is broken and empty.
- When the robot is idle, its grippers are empty and every tray of a finished lot has been released.
  Each finished lot has then yielded as many complete trays as its good seedlings can fill, not
  counting seedlings that were dropped or culled.
- When the robot is idle, it has room for a tray or has one to collect, unless its 100 trays are all
  of different lots.
- A tray only leaves as partial if its lot is finished and it's the last of that lot to be released.
  So a lot has at most one, and it's neither full nor empty.

**Connections.**
- No refusal makes the server hang up, except that of an unknown command on the first line that isn't
  blank.
- Nothing runs on a connection that begins with an unknown command.
- A line with no ending is never run.

## What's checked as it runs
All that's proved of the planner, which chooses the picks and stops, is that it picks with no broken
gripper. So every trip is checked: a gripper only closes on a seedling, a load has a tray with gaps
to go to, and each pick and each stop moves at least one seedling. A bug there would end that
connection.

## What's only tested
`stet test --scripts` runs the tests.

- **The planner.** Tests show that it comes to an answer, that the checks above don't fail, and which
  pick and stops it chooses. Random trips are compared with those of a slow, plain planner.
- **The order of the work.** That's which lot, donor and tray come next, when the robot waits, and that
  a stall has a pick waiting. src/audit.tests runs random sessions, with up to 32 rows or 32 columns,
  some that fill the robot, some with faults and culls, and one with trays of the largest size. Every
  action has to be the one that a slow, plain schedule and the plain planner choose.
- **Reading commands, passing them to the robot and writing replies.** That includes which lines count
  as blank, as `QUIT` or as unknown commands, and which code a refusal gets. It also includes the rows,
  columns and origins that a map prints, which seedlings it shows as moved, why it says that one was
  blown out, the order of its discards, and what a `DROP` line names. The audit replays the actions
  from their text, and checks each collected map and status by them.
- **Connections.** Tests show that each has its own robot, and that the client gets every reply and the
  right `BYE`. They try the limits on time, on a line's length and on sending ahead, a full server and
  a shutdown. Random scripts check that a refused line changes no other reply, and that a line that's
  cut short is reported.

The figures for how long a `RUN` takes, how much memory a robot uses and how long unread replies last
were measured by hand.
