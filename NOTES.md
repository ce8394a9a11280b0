# Notes

## Open questions
- **Should the moments after a change be simulated?** The spec only judges steady airflow, so each
  write goes straight to its steady state. Valves don't lag, and no passing reversal is shown.
- **Is still air at a protected doorway allowed?** It isn't a reversal, but the spec says that air
  must keep flowing. So a setting that would stop the flow there is refused too.
- **Can a fault be forced?** Every write counts as a setting, even an opened door or a cut in exhaust
  capacity, and may be refused. So only unprotected doorways ever reverse. To study a failure,
  describe the doorway as unprotected.
- **When is a hood in use?** When the building software says so, in a register of its own, as it
  would from a presence sensor. A hood that was left with its sash up may be idle.
- **May closing a sash be refused?** It can be today. In a shortage the exhaust that it frees goes to
  a starved hood, which may reverse a protected doorway there. The controller could hold that
  exhaust back instead, but then a hood would be short while some is spare, against rule 4.
- **Should a reversal name a single register?** It names the whole write, by the first register that
  it changed, which may have had no part in the reversal. The server could instead search the write
  for a register to blame, though sometimes it takes several together.

## Rules that must always hold
1. Air at a protected doorway always flows from the clean side to the dirty side.
2. A write that is refused leaves every register as it was.
3. No idle hood gets any exhaust while a hood in use is short of it.
4. The hoods never draw more than the exhaust capacity, and none is short while some is spare.
5. A hood that gets less than it needs raises its own alarm, and no other hood's.
6. A reversed doorway names the event that started the reversal, whatever has happened since.
7. The air that enters a room equals the air that leaves, and the room is at its intended pressure
   unless its supply valve can go no further.
8. A write whose addresses and values are valid is accepted, unless it would break rule 1 or put a
   reading off its register's scale.
9. An accepted write sets the holding registers that it names and no others. If it changes any, it
   is the next event, and that event describes it.

## Other rules
- Among hoods in use, and then among idle ones, those that are described first are served first and
  in full. So a shortage starves few hoods, and not all of them a little.
- A setting isn't refused for starving a hood. An idle hood raises its alarm too, and an alarm clears
  by itself once the hood has enough.
- A setpoint that the valve can't reach is accepted, if the airflow that results is safe.
- A setting is refused if a room would be outside -3276.8 to 3276.7 Pa, or a doorway would pass over
  65,535 L/s, since no register could show that. Fans don't stall, so a tight room can get there.
- A write that has both a bad address and a bad value gets the exception for the address.
- A flow under 0.01 L/s is still. One under 0.5 L/s has a direction, though its size reads 0.
- Nothing is saved. Each start has every door and sash closed and every hood idle, and the server
  won't start if it would refuse that state.
- An unprotected doorway that is reversed from the start names no event.
- Events are numbered from 1 at each start, and their registers roll over after 32 bits.
- Every unit id is answered.
- A connection is closed after a header that isn't Modbus TCP, 15 minutes of silence, or 10 seconds of
  silence inside a frame. When the server is full, one that has been idle for 5 seconds is closed for
  a new client. If there is none, the new client is turned away.
