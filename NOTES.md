# Notes

## Open questions
None.

## Rules that must always hold
1. With the drill off, air at every protected doorway flows from the clean side to the dirty side,
   and every pressure and flow is what the settings alone give.
2. A write that is refused is answered with its exception, however long the suite's names are. It
   leaves the connection open, and every register as it was.
3. No idle hood gets any exhaust, not even its minimum, while a hood in use is short of it.
4. The hoods never draw more than the available capacity, and none is short while some is spare.
5. A hood that gets less than it needs raises its own alarm, even if it has its minimum, and no other
   hood's.
6. A reversed doorway names the event that started the reversal, whatever has happened since.
7. The air that enters a room equals the air that leaves, and the room is at its intended pressure
   unless its supply valve has failed or can go no further.
8. A write whose addresses and values are valid is accepted, unless it would put a reading off its
   register's scale, or it's a setting that would break rule 1 or 11. During a drill, a setting is
   also refused if it would be refused with the drill off.
9. An accepted write sets the holding registers that it names and no others. If it changes any, it
   is the next event, and that event describes it.
10. Ending a drill is never refused, unless the same write changes a door. That is judged as a setting.
11. No setting makes a protected doorway's direction worse, where clean to dirty is best, then still,
    then reversed. So none raises a containment alarm, or starts a reversal at a protected doorway.
12. A protected doorway that isn't flowing from clean to dirty raises its own containment alarm, and
    names the event that raised it.
13. No hood gets more than its minimum while a hood in use is below its own. Nor does an idle hood
    while another idle one is.
14. A write that only makes valves stick moves no air, so it raises no containment alarm and starts no
    reversal, within the tolerance that README.md gives.
15. While a valve is stuck, its supply doesn't change, and nor does its supply reading.

## Other rules
- A hood is in use when its own register says so, wherever its sash is.
- Closing a sash may be refused. In a shortage the exhaust that it frees goes to a starved hood, and
  is never held back, which may reverse a protected doorway there.
- A reversal or an alarm names the whole write, by the first register that it changed, which may have
  had no part in it.
- Exhaust is shared in two rounds, among hoods in use and then among idle ones. The first gives each
  its minimum, and the second tops it up to what it needs. In a round, those that are described first
  are served first and in full.
- A setting isn't refused for starving a hood. An idle hood raises its alarm too, and an alarm clears
  by itself once the hood has enough.
- A setpoint that the valve can't reach is accepted, if the airflow that results is safe.
- Fans don't stall, so a tight room can go off scale. Clearing one failure can be refused for that,
  while others still act.
- A valve that goes straight from shut or wide open to stuck during a drill keeps that supply, even
  below its minimum. One that is still marked stuck when the next drill starts sticks anew.
- A setting that a failure hides, such as closing a forced door, is judged and counted like any other.
- A write that has both a bad address and a bad value gets the exception for the address.
- A flow under 0.01 L/s is still. One under 0.5 L/s has a direction, though its size reads 0.
- Nothing is saved. Each start has every door and sash closed, every hood idle, the drill off and no
  failure prepared, and the server won't start if it would refuse that state.
- An unprotected doorway that is reversed from the start names no event.
- Events are numbered from 1 at each start, and their registers roll over after 32 bits.
- Every unit id is answered.
- A connection is closed after a header that isn't Modbus TCP, 15 minutes of silence, or 10 seconds of
  silence inside a frame. When the server is full, one that has been idle for 5 seconds is closed for
  a new client. If there is none, the new client is turned away.
