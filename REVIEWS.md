# Reviews

## 2027-01-08, after culls were added
**No bug was found.** All of this was tried on the built server, over TCP.

- 1,415 random sessions, compared reply by reply with a separate model of the rules in README.md and
  NOTES.md. They had ties, odd bars, faults, stalls, full robots and about 25,000 culls, of which
  1,870 came in the middle of a trip. No reply differed. By hand, a seedling that was moved back to
  its first cell and then culled showed its origin.
- Odd text: tabs, CRLF, stray bytes, a lot named `OK`, numbers around 2^63, misplaced `/`, malformed
  cell names, lines of 64 KB and one byte more, and an HTTP request.
- Full robots of 32 by 32 trays, with five bars, idle lots and gaps meant to slow the planner. The
  slowest `RUN` took 1.9 s. Memory stayed flat while 150,000 small trays went through one connection.
- Eight large scripts at once, a client that left during a `RUN`, half-closed connections, 8 MB sent
  ahead, a 32 MB script whose reader paused for 50 s, a full server and a shutdown. No reply was lost
  or changed, and a bystander waited at most 0.2 s during the eight scripts.

### For the owner to decide
README.md or NOTES.md gives each of these limits. Each was tried, and could hurt a user.

1. **A moldy seedling in a complete tray can't be culled, and ships.** After `LOT P pine 300 1 2`,
   `TRAY P pine:410 pine:420` and `RUN`, `CULL 1 r1c1` gets `cannot_cull`, and `COLLECT` gives
   `complete 2/2`. A `RUN` grades, fills and releases a tray in one go, so only a client that uses
   `STEP` can be sure to inspect it. A partial tray's last seedling can't be culled either. Should a
   cull take a tray back from release? This is the first open question in NOTES.md.
2. **A robot that runs out of memory is lost with no `BYE`.** The client just sees a reset, perhaps on
   a command that only reads. With one tray culled and refilled over and over, `MAP` ended the
   connection at about 300,000 culls, with the longest names and leaf areas. With `pine:400` and no
   `MAP`, a `RUN` ended it at about 820,000. The server went on. The ticket accepts the bound, but
   should the client be told why?
3. **One mistyped command loses the whole robot.** `status` for `STATUS` gets `unknown_command` and
   closes the connection, with any trays that weren't collected. That guards against other protocols,
   but is hard on a person at `nc`. Should it only close on a connection's first command?
4. **One client can take every connection.** There's no sign-in. One address held all 231 that fitted
   in memory, and the next client got `BYE busy`. Each may then stay silent for an hour.

Two limits that the owner has already accepted behave as described. A client that sent 32 MB without
reading hung, and a robot with 100 trays of different lots took no more until one was finished.

## 2027-01-08, a second look, where the first review didn't go
**No bug was found,** though one figure in README.md is too low. This was on the built server, over TCP.

- The timeouts, in real time. Silent clients got `BYE idle` after an hour, and a late line after 30 s.
  Clients that paused for 59 minutes, even with 32 MB of replies unread or half a line sent, lost
  nothing. Nor did one that read a map a minute for 62 minutes. Those that stopped reading were reset.
- 89,424 small sessions, with a cull, a whole tray's cull, a slip or a break at each step after
  grading, and 1,000 long random ones. Each seedling was followed to its map, and the maps, yields
  and totals all agreed. The long ones got the same replies when they were sent again in fragments,
  with refused and read-only commands in between.
- 7,000 trips against a search of every pick and stop. Each filled as many gaps as one pick could.
  Five took one stop more than they needed, which README.md allows.
- Memory limits of 32 MB to 512 MB, with every connection running a full robot. At 512 MB, a full robot
  also ran beside three that each held 624,000 culls. Memory stayed flat over 2 million culls on trays
  that were then collected.
- Floods of idle `RUN`s, maps, refusals and blank lines, which held up a bystander for at most 0.05 s.
  Also 3,000 connections that were reset partway through a script, IPv6, a port in use and a restart.

### A figure to correct
README.md says that the largest `RUN` takes about 2 seconds, but **one takes about 7.** A client that
sets its timeout by that figure could give up. Send `SETUP 16 1 50`, and 100 trays of a 32 by 32 lot.
In the first 33, each row is a random pattern of 8 seedlings in 16 cells, twice over. In the other 67,
columns 1, 5, 9 and so on are empty. After `FINISH`, `RUN` took 6.7 to 7.5 s in four tries, where
random half-full trays took 0.6 s. A bystander wasn't held up.

### For the owner to decide
The four limits above still stand. README.md or NOTES.md gives these too, apart from the loss in 5.

5. **A mistyped command can also lose the replies before it.** With 40 complete trays of 16 by 32, a
   client sent 40 `COLLECT`s and `status`, and 3 s later sent `STATUS`, before it read anything. It was
   reset, and got 25 whole maps and no `ERR`. A client that sent its later commands at once got every
   reply. The server library waits only 2 s for more input when it closes. This adds to the case for 3.
6. **A script with no final newline loses its last command, with no warning.** A client sent
   `LOT P pine 300 1 1`, `TRAY P pine:400`, `RUN` and an unended `COLLECT`, and closed its sending side.
   It got `OK idle` and then a normal close, with no map. Should a `BYE` say that a line was left over?
7. **Finished lots count toward the 1,000 for good.** After 1,000 lots had each been finished and
   collected, the empty robot refused another as `too_many_lots`. A long soak test has to reconnect,
   which starts its totals and tray numbers again.
