# Reviews

## 2027-01-08, of commit 25724aa

**No bug found.**

### What was tried
All of it ran against the built server, over TCP.
- **An independent model,** written in Python with a solver of its own. It judged about 585,000 random
  writes to 5,900 suites of up to 8 rooms, and 1,500 writes to suites of 30 and 100 rooms, with
  shortages and drills. Every acceptance, refusal and input register agreed, within the rounding and
  the ties at a valve's limit that README.md allows. In 1% of the small suites the model's own solver
  gave up. The server refused all 30 such writes that were then sent to it.
- **Making the solver give up,** by searching rows of 100 rooms with a port of it to C. The worst took
  381 of the 500 rounds allowed, a little over the 365 in the code's comment, and is far off scale.
  The server started on each of the 48 worst, or refused it as off scale.
- **Descriptions** that are empty, cut short, doubled or not UTF-8, or have a byte-order mark, no rooms,
  very long names, numbers out of range, or a `protected` that is repeated, null or misspelled.
- **Frames** with bad functions, counts and addresses, cut short or followed by junk, and each of the
  65,536 transaction ids as a connection's first.
- **Load.** Twenty clients made 80,000 writes at once, and got 80,000 events and no torn read. While one
  client sent 3,000 writes in a row to the largest suite, another waited 9 ms at most.
- **A restart** during a drill, on the same port.

### For the owner to decide
These are as README.md or NOTES.md says, but could hurt a user. Each starts a fresh server on the
chemistry example.
1. **An idle hood can have no flow, though the fan covers every minimum.** Write 1 to 3002,
   [300, 450, 450] to 2000, then 405 to 0. The hoods draw [0, 0, 405], where the last ticket's words
   give [60, 70, 275]. This is the open question in NOTES.md.
2. **Anyone who can reach the port can stop the exhaust.** Write [1, 1, 1] to 3000, then 0 to 0. It's
   accepted, and all three hoods raise their alarms. The event doesn't say which client wrote it.
3. **A restart silently ends a drill and forgets every setting and event.** Write [1, 50] to 5000 and
   restart: holding 5000 and 5001 read 0. Events count from 1 again, so a client that keeps their
   numbers can take a new one for one that it has seen.
4. **A protected doorway counts as safe with next to no flow.** With the store door's `gap_cm2` at 1
   and the store's `max_supply_lps` at 200, write -101 to 1003. It's accepted, and that doorway shows
   direction 1, a flow of 0 and no alarm. There is no way to ask for a margin.
5. **A failure can be impossible to clear by itself.** Write [600, 600] to 2001, [1, 100] to 5000, then
   2 to 6002. Writing 0 to 5001, to bring the fan back, gets exception 4. Ending the drill works.

You have already settled three more, which were seen again. Closing a sash can be refused, a reversal
can name a register that had no part in it, and a setting in a drill can make a reversed flow larger.
