# Notes

## Open questions
None.

## Rules that must always hold
1. Only a failure can stop or reverse the air at a protected doorway. A valid write is accepted, unless
   it would put a reading off its register's scale, or it's a setting that would break one of these:
   - With the drill off, air at every protected doorway flows from the clean side to the dirty side,
     and every pressure and flow is what the settings alone give.
   - During a drill, no setting makes a protected doorway's direction worse, where clean to dirty is
     best, then still, then reversed. Nor is one accepted that would be refused with the drill off.

   So ending a drill is never refused, unless the same write changes a door, which makes it a setting.
2. A write that is refused is answered with its exception, however long the suite's names are. It
   leaves the connection open, and every register as it was.
3. The hoods never draw more than the available capacity, and none is short while some is spare. While
   a hood in use is short, no idle hood gets any exhaust, not even its minimum. Among the hoods in use,
   and among the idle ones, none gets more than its minimum while another is below its own.
4. A hood that gets less than it needs raises its own alarm, even if it's idle or has its minimum, and
   no other hood's.
5. A protected doorway that isn't flowing from clean to dirty raises its own containment alarm, and
   names the event that raised it.
6. A reversed doorway names the event that started the reversal, whatever has happened since.
7. The air that enters a room equals the air that leaves, and the room is at its intended pressure
   unless its supply valve has failed or can go no further.
8. An accepted write sets the holding registers that it names and no others. If it changes any, it
   is the next event, and that event describes it.
9. As a valve sticks and while it's stuck, neither its supply nor its supply reading changes. So a write
   that only makes valves stick moves no air, raises no containment alarm and starts no reversal, within
   the tolerance that README.md gives.

## Other rules
- A hood is in use when its own register says so, wherever its sash is.
- A setting isn't refused for starving a hood.
- Closing a sash may be refused. In a shortage the exhaust that it frees goes to a starved hood, and
  is never held back, which may reverse a protected doorway there.
- A setpoint that the valve can't reach is accepted, if the airflow that results is safe.
- If several doorways are at fault in a refusal, the log names the first.
- Fans don't stall, so a tight room can go off scale. Clearing one failure can be refused for that,
  while others still act.
- A valve that goes straight from shut or wide open to stuck during a drill keeps that supply, even
  below its minimum. One that is still marked stuck when the next drill starts sticks anew.
- A setting that a failure hides, such as closing a forced door, is judged and counted like any other.
- A flow under 0.01 L/s is still. One under 0.5 L/s has a direction, though its size reads 0.
- A reversal or a containment alarm names the whole write, by the first register that it changed, which
  may have had no part in it.
- An unprotected doorway that is reversed from the start names no event.
- Events are numbered from 1 at each start, and their registers roll over after 32 bits.
- Nothing is saved. Each start has every door and sash closed and every hood idle, and the server won't
  start if it would refuse that state.
- Every unit id is answered.
- A connection is closed after a header that isn't Modbus TCP, 15 minutes of silence, or 10 seconds of
  silence inside a frame. When the server is full, one that has been idle for 5 seconds is closed for
  a new client. If there is none, the new client is turned away.
