# Notes

## Open questions
- **Should the moments after a change be simulated?** The spec only judges steady airflow, so each
  write goes straight to its steady state. Valves don't lag, and no passing reversal is shown.
- **Is still air at a protected doorway allowed?** It isn't a reversal, but the spec says that air
  must keep flowing. So a setting that would stop the flow there is refused too.
- **Can a fault be forced?** Every write counts as a setting, even an opened door or a cut in exhaust
  capacity, and may be refused. So only unprotected doorways ever reverse. To study a failure,
  describe the doorway as unprotected.
- **When is a hood in use?** When the building software says so, in a register of its own, as it
  would from a presence sensor. A hood that was left with its sash up may be idle.

## Rules that must always hold
1. Air at a protected doorway always flows from the clean side to the dirty side.
2. A write that is refused leaves every register as it was.
3. No idle hood gets any exhaust while a hood in use is short of it.
4. The hoods never draw more than the exhaust capacity, and none is short while some is spare.
5. A hood that gets less than it needs raises its own alarm, and no other hood's.
6. A reversed doorway names the event that started the reversal, whatever has happened since.
7. The air that enters a room equals the air that leaves, and the room is at its intended pressure
   unless its supply valve can go no further.
