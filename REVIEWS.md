# Reviews

## 2027-01-08, after culls were added
**No bug was found.** All of this was tried on the built server, over TCP.

- 1,415 random sessions, compared reply by reply with a separate model of the rules in README.md and
  NOTES.md. They had ties, odd bars, faults, stalls, full robots and about 25,000 culls, of which
  1,870 came in the middle of a trip. No reply differed. By hand, a seedling that was moved back to
  its first cell and then culled showed its origin.
- Odd text: tabs, CRLF, stray bytes, a lot named `OK`, numbers around 2^63, misplaced `/`, malformed
  cell names, lines of 64 KB and one byte more, and an HTTP request.
- Full robots of 32 by 32 trays, with five bars, idle lots and gaps meant to slow the planner. The
  slowest `RUN` took 1.9 s. Memory stayed flat while 150,000 small trays went through one connection.
- Eight large scripts at once, a client that left during a `RUN`, half-closed connections, 8 MB sent
  ahead, a 32 MB script whose reader paused for 50 s, a full server and a shutdown. No reply was lost
  or changed, and a bystander waited at most 0.2 s during the eight scripts.

### For the owner to decide
README.md or NOTES.md gives each of these limits. Each was tried, and could hurt a user.

1. **A moldy seedling in a complete tray can't be culled, and ships.** After `LOT P pine 300 1 2`,
   `TRAY P pine:410 pine:420` and `RUN`, `CULL 1 r1c1` gets `cannot_cull`, and `COLLECT` gives
   `complete 2/2`. A `RUN` grades, fills and releases a tray in one go, so only a client that uses
   `STEP` can be sure to inspect it. A partial tray's last seedling can't be culled either. Should a
   cull take a tray back from release? This is the first open question in NOTES.md.
2. **A robot that runs out of memory is lost with no `BYE`.** The client just sees a reset, perhaps on
   a command that only reads. With one tray culled and refilled over and over, `MAP` ended the
   connection at about 300,000 culls, with the longest names and leaf areas. With `pine:400` and no
   `MAP`, a `RUN` ended it at about 820,000. The server went on. The ticket accepts the bound, but
   should the client be told why?
3. **One mistyped command loses the whole robot.** `status` for `STATUS` gets `unknown_command` and
   closes the connection, with any trays that weren't collected. That guards against other protocols,
   but is hard on a person at `nc`. Should it only close on a connection's first command?
4. **One client can take every connection.** There's no sign-in. One address held all 231 that fitted
   in memory, and the next client got `BYE busy`. Each may then stay silent for an hour.

Two limits that the owner has already accepted behave as described. A client that sent 32 MB without
reading hung, and a robot with 100 trays of different lots took no more until one was finished.
