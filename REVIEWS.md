# Reviews

## 2027-01-08, of commit 25724aa

**No bug found.**

### What was tried
All of it ran against the built server, over TCP.
- **An independent model,** written in Python with a solver of its own. It judged about 585,000 random
  writes to 5,900 suites of up to 8 rooms, and 1,500 writes to suites of 30 and 100 rooms, with
  shortages and drills. Every acceptance, refusal and input register agreed, within the rounding and
  the ties at a valve's limit that README.md allows. In 1% of the small suites the model's own solver
  gave up. The server refused all 30 such writes that were then sent to it.
- **Making the solver give up,** by searching rows of 100 rooms with a port of it to C. The worst took
  381 of the 500 rounds allowed, a little over the 365 in the code's comment, and is far off scale.
  The server started on each of the 48 worst, or refused it as off scale.
- **Descriptions** that are empty, cut short, doubled or not UTF-8, or have a byte-order mark, no rooms,
  very long names, numbers out of range, or a `protected` that is repeated, null or misspelled.
- **Frames** with bad functions, counts and addresses, cut short or followed by junk, and each of the
  65,536 transaction ids as a connection's first.
- **Load.** Twenty clients made 80,000 writes at once, and got 80,000 events and no torn read. While one
  client sent 3,000 writes in a row to the largest suite, another waited 9 ms at most.
- **A restart** during a drill, on the same port.

### For the owner to decide
These are as README.md or NOTES.md says, but could hurt a user. Each starts a fresh server on the
chemistry example.
1. **An idle hood can have no flow, though the fan covers every minimum.** Write 1 to 3002,
   [300, 450, 450] to 2000, then 405 to 0. The hoods draw [0, 0, 405], where the last ticket's words
   give [60, 70, 275]. This is the open question in NOTES.md.
2. **Anyone who can reach the port can stop the exhaust.** Write [1, 1, 1] to 3000, then 0 to 0. It's
   accepted, and all three hoods raise their alarms. The event doesn't say which client wrote it.
3. **A restart silently ends a drill and forgets every setting and event.** Write [1, 50] to 5000 and
   restart: holding 5000 and 5001 read 0. Events count from 1 again, so a client that keeps their
   numbers can take a new one for one that it has seen.
4. **A protected doorway counts as safe with next to no flow.** With the store door's `gap_cm2` at 1
   and the store's `max_supply_lps` at 200, write -101 to 1003. It's accepted, and that doorway shows
   direction 1, a flow of 0 and no alarm. There is no way to ask for a margin.
5. **A failure can be impossible to clear by itself.** Write [600, 600] to 2001, [1, 100] to 5000, then
   2 to 6002. Writing 0 to 5001, to bring the fan back, gets exception 4. Ending the drill works.

You have already settled three more, which were seen again. Closing a sash can be refused, a reversal
can name a register that had no part in it, and a setting in a drill can make a reversed flow larger.

## 2027-01-08, of commit 04712b6

**No bug found.** This review looked where the one above didn't. The code is the same.

### What was tried
- **The solver, beyond rows.** With a port of it to C, I searched 1.8 million suites of 100 rooms, each
  joined to the outside or to any of the next four, for the most rounds, the most work and the largest
  error. The worst took 370 of the 500 rounds, or 259 on scale, and no pressure was 0.001 Pa off. The
  built server took 0.13 s at most on the 14 that the searches ended with. It refused 5 as off scale.
  The other 9 matched a 50-digit solution, within README.md's tolerance.
- **Air that is exactly still.** In 549 suites of two mirrored halves, with large doors and pressures,
  every doorway between the halves read as still.
- **Connections** that half-close, close without waiting, pause at several points in a frame, follow
  good frames with a bad header, or send the server its own replies. One that read nothing for 242,000
  requests held nobody up, and lost no reply.
- **A full server,** of clients that are silent, idle, polling, or sending a byte at a time.
- **A long run.** Through 55,000 writes to the largest suite, from lasting and passing clients, the
  server's memory stayed level.
- **The log,** with 20,000 refusals in a row, with nobody reading it, and with newlines, escapes and
  other scripts in a doorway's name. A name of 6 MB turns a refusal into a closed connection, and one
  of 3 MB doesn't. No real suite has such a name, so I don't count it.
- **Descriptions** with exponents, too many digits, quoted numbers, numbers that would wrap, escaped
  names and missing fields. Also one read through a link or a pipe, or overwritten while in use.

### For the owner to decide
These are as README.md or NOTES.md says, but could hurt a user. Each starts a fresh server on the
chemistry example. The five above still stand.
1. **A hood can be left open with no exhaust, and the writes that would feed it refused.** Write
   [0, 1, 1] to 3000, [0, 450, 450] to 2000, 810 to 0, then 600 to 2000. All are accepted, and the prep
   hood draws 0 of its 450 L/s, with its alarm raised. Marking it in use (1 to 3000) and restoring the
   fan (1200 to 0) both get exception 4, since they would reverse the store door.
2. **A hood's alarm leaves no trace once it clears.** Write [1, 1, 1] to 3000, [300, 450, 450] to 2000,
   1000 to 0, then 1200 to 0. The last hood was starved between those two writes, but no register
   says so afterward. A client that polls slowly misses it, where a doorway's alarm keeps its event.
3. **Sticking a valve where it stands can raise a containment alarm in a very tight room,** since it
   sticks at its rounded reading. With the store door's `gap_cm2` at 2 and the store's `max_supply_lps`
   at 200, write -150 to 1003, 1 to 6003, then 1 to 5000. The store's supply reads 80 throughout, yet it
   goes from -15 Pa to -10 Pa, and its door's air is still.
