# Fume Hood Pressure Suite

This program simulates the airflow in a suite of laboratories, so that you can try out a building's
control software without the building. You describe the rooms, doorways and fume hoods in a file, and
your software then reads and writes the simulation's registers over Modbus TCP.

A **fume hood** is a cabinet that sucks air in from its room, so that the fumes inside it can't escape.
Its **sash** is the sliding window at its front. The higher the sash is raised, the more air the hood
has to draw, and all the hoods share one exhaust fan. Each room has a supply valve, which lets in fresh
air to hold the room at its intended pressure. The differences in pressure push air through the
doorways, and at a **protected** doorway it has to flow from the clean side to the dirty side.

Your software can write two kinds of thing:

- A **setting** is something that the building's operators choose, such as the height of a sash or a
  room's intended pressure. One that would stop or reverse the air at a protected doorway is refused.
- A **failure** is something that goes wrong, such as a stuck valve or a forced door. It acts only
  during a [drill](#failure-drills). It may stop or reverse the air at a protected doorway, which then
  raises its **containment alarm**.

After each write, the server shares out the exhaust, sets the valves and solves the leakage between
rooms. Its readings then show which way the air flows, and which write started any reversal.

## Running it

Build the server, and start it on the example suite, which has four rooms and three hoods:

    stet build
    tmp/main --listen 127.0.0.1:5020 --suite examples/chemistry.json

Modbus has no sign-in, so anyone who can reach that address can write.

Any Modbus client will do. Run this one with Python 3, in another terminal. It raises the prep hood's
sash until air comes backward through the hatch, which isn't protected, and then tries to raise it
further. Function 6 writes a [register](#registers), and function 4 reads some.

```python
import socket, struct
server = socket.create_connection(("127.0.0.1", 5020))

def ask(function, address, value):
    server.sendall(struct.pack(">HHHBBHH", 1, 0, 6, 1, function, address, value))
    reply = server.recv(260)[7:]
    if reply[0] != function:
        return f"exception {reply[1]}"
    return "done" if function == 6 else struct.unpack(f">{value}h", reply[2:])

print(ask(6, 2000, 440))  # done
print(ask(4, 7000, 5))    # (1, 1, 1, 2, 1): doorway 3 is reversed
print(ask(4, 10018, 6))   # (0, 1, 2000, 0, 440, 1): by event 1, which took 2000 from 0 to 440
print(ask(6, 2000, 600))  # exception 4: that would reverse the protected store door
```

## Describing a suite

The file is JSON, like [examples/chemistry.json](examples/chemistry.json). It may have up to 100
rooms, 1,000 doorways and 1,000 hoods, each with a `name`. Flows are whole liters a second. If the
file has a mistake, the server says what it is and exits with code 2.

| In | Field | Meaning |
|-|-|-|
| the file | `exhaust_capacity_lps` | What the hoods' shared fan can draw at first |
| `rooms` | `setpoint_pa` | The intended pressure at first, relative to the outside, to 0.1 Pa |
| | `min_supply_lps`, `max_supply_lps` | The range of the supply valve |
| | `general_exhaust_lps` | A constant exhaust on a separate fan. The default is 0 |
| `doorways` | `clean`, `dirty` | The room on each side, or `outside`. Every room needs some route to `outside` |
| | `gap_cm2` | The area that leaks when the door is closed, at least 1 |
| | `door_cm2` | The area that opening it adds. The default, 0, describes a crack or a grille |
| | `protected` | Whether air must always flow from clean to dirty. The default is `false` |
| `hoods` | `room` | The room that it draws from |
| | `width_mm`, `max_sash_mm` | Its opening, with the sash right up. At most 10,000 by 3,000 |
| | `face_velocity_mps`, `min_exhaust_lps` | It needs this speed through its opening, and never less than this flow. The speed is from 0.01 to 2, in steps of 0.01 |

## Registers

Addresses are as on the wire, from 0. Room `r`, hood `h` and doorway `d` count from 0 in the file's
order. Pressures are signed 16-bit numbers, and the rest are unsigned.

**Holding registers** are read by function 3, and written by 6 or 16. A write of several is judged
as one change.

| Address | Setting |
|-|-|
| 0 | Exhaust capacity, L/s |
| 1000 + r | Intended pressure, in 0.1 Pa |
| 2000 + h | Sash height, mm |
| 3000 + h | 0 idle, 1 in use |
| 4000 + d | 0 closed, 1 open |

| Address | Failure, 0 at first |
|-|-|
| 5000 | The drill: 0 off, 1 on |
| 5001 | Percent of the exhaust capacity lost, 0 to 100 |
| 6000 + r | Supply valve: 0 working, 1 stuck, 2 shut, 3 wide open |
| 7000 + r | General exhaust: 0 running, 1 stopped |
| 8000 + d | Door: 0 as set, 1 forced open |

**Input registers** are read by function 4.

| Address | Reading |
|-|-|
| 0, 1, 2 | The numbers of rooms, hoods and doorways |
| 3 | How many containment alarms are raised |
| 4 | The exhaust capacity available now, L/s |
| 10 to 15 | The latest event |
| 1000 + r | Pressure, in 0.1 Pa |
| 2000 + r | Supply, L/s |
| 3000 + r | Supply valve: 0 holding the pressure, 1 fully open, 2 at its minimum, 3 a failure is acting on it |
| 4000 + h | Exhaust needed, L/s |
| 5000 + h | Exhaust drawn, L/s |
| 6000 + h | Hood alarm: 1 while the hood draws less than it needs |
| 7000 + d | Direction: 0 still, 1 clean to dirty, 2 reversed |
| 8000 + d | Flow in that direction, L/s |
| 9000 + d | Containment alarm: 1 while a protected doorway is still or reversed |
| 10000 + 6d | The event that started the doorway's latest reversal, kept after that has ended |
| 20000 + 6d | The event that last took the doorway's containment alarm from 0 to 1, kept after it clears |

An **event** is an accepted write that changed something. It takes six registers: its number (high
half, then low), the first holding register that it changed, that register's old and new values, and
how many registers it changed. All six are 0 if there has been no such event.

**Exceptions** are 1 for an unknown function, 2 for an address that isn't listed above, 3 for a bad
value or count, and 4 for a refused write. A write that has both a bad address and a bad value gets 2.
The server's log gives the reason for each refusal, with the number and name of the doorway if one is
at fault. A name may be of any length, and the log shows its first 1,000 bytes.

**The scale** is -3276.8 to 3276.7 Pa for a room, and up to 65,535 L/s for a doorway. Any write that
would put a reading outside it is refused, even a failure.

## Shortages

When the fan can't give every hood what it needs, whether its capacity was lowered or lost in a
drill, the hoods in use share it in two rounds:

1. Each gets its minimum exhaust.
2. What's left tops them up to what they need.

Once they all have enough, the idle hoods share the rest in the same two rounds. So an idle hood gets
nothing, not even its minimum, while a hood in use is short.

Each round takes the hoods in the file's order, and serves one in full before the next. If the exhaust
runs out, that hood gets the remainder, and those after it get nothing in that round. A hood that
draws less than it needs raises its alarm, even when it has its minimum.

Say that the example's hoods need 225, 405 and 405 L/s, and the fan has 600. With all three in use,
they draw 225, 305 and 70. With only the last in use, they draw 125, 70 and 405.

## Failure drills

Failures act only while the drill is on, so you can prepare several and start them together. They
alter no setting's register, and ending the drill leaves them prepared.

- The hoods share the remaining capacity, rounded down, as in any [shortage](#shortages).
- A shut valve supplies 0, even below its minimum. A wide open one supplies its maximum.
- A stuck valve supplies what it really did just before the write that made the sticking act, fraction
  and all, so its supply register shows the same whole number. It keeps that until its failure register
  changes or the drill ends.

A write that only makes valves stick moves no air. Every pressure, supply and flow stays as it was,
within the solver's tolerance of 0.005 Pa and 0.005 L/s. So a reading can tip only where its true value
is that close to the edge between two answers: halfway between two steps of its register, a flow of
0.01 L/s for a direction or a containment alarm, or a working valve's limit for its state.

A failure may stop or reverse the flow at a protected doorway, which raises its containment alarm. It's
refused only if a reading would go off scale. In the example, the synthesis valve can't be shut with
both of that room's sashes right up, since the room would be at -3326.9 Pa.

During a drill, a valid setting is accepted exactly when both of these are true:

1. With the failures acting, every reading is on scale and no protected doorway's direction gets
   worse. Clean to dirty is best, then still, then reversed.
2. It would be accepted with the drill off. If only this one fails, the log says `only with the drill
   off` before the reason.

So your software can keep working while a containment alarm stands, and the drill can always be ended.
In a suite of 1,000 doorways, one write can run from the last doors into 5000. If it changes a door, all
of it is judged as a setting, and may be refused even if it would end the drill.

## The model and its limits

The flow through an opening is 0.0827 L/s for each cm², times the square root of the difference in
pascals. Below 0.001 Pa it's proportional to the difference. A room's valve supplies whatever holds
the setpoint. If that is outside its range, it stays at its limit, and the pressure moves until the
leakage makes up the rest, as it does around a failed valve. Only steady states are simulated.

A reading can be one step off where its true value is within the solver's tolerance of halfway between
two steps. A valve that only just holds its setpoint at its limit may show either state.

On the largest suite, a write takes 12 to 25 ms, depending on the machine, and the server uses about
16 MB. A setting during a drill is solved twice, so it takes twice as long. The slowest of 400,000
random suites took 0.4 s to solve, and other clients wait for that long.

## What's proved and what's tested

The three promises of [SPEC.md](SPEC.md) are proved, for every suite and every series of writes:

1. **A setting that would reverse the air at a protected doorway is refused, and changes no register.**
   Nor can a setting raise a containment alarm. With the drill off, every protected doorway shows air
   flowing from clean to dirty.
2. **When the exhaust runs short, hoods in use are served before idle ones.** No idle hood gets any
   while a hood in use is short.
3. **A starved hood always raises its own alarm.** That alarm reads 1 exactly when the hood draws less
   than it needs.

The proofs take the solver's pressures, flows and directions as given. So the first promise is kept by
checking the solver's answer on every change, and what's proved is that no write gets past that check.
The proofs don't cover the server around the registers, or a request that panics, as one would if the
solver couldn't balance the air.

These are proved too:

- A write is accepted exactly when it's valid and this page's rules allow it, so writing 0 to 5000
  always ends a drill. An accepted write sets only the registers that it names, and if it changes any,
  it's the next event.
- The exhaust is shared as [Shortages](#shortages) says. The fan is never overdrawn, and no hood is
  short while some is spare.
- A containment alarm is raised exactly when a protected doorway is still or reversed. Each doorway
  names the events that started its latest reversal and its latest containment alarm.
- A failed valve's supply reads as [Failure drills](#failure-drills) says, and a stuck one's doesn't
  change by any fraction.
- Each request is decoded as it was sent, each register shows the part of the simulation that the
  tables give, and a write is confirmed only if it was accepted.

These are only tested:

- The solver finishes, and its pressures and flows are right to 0.005 Pa and 0.005 L/s. It's compared
  with cases worked by hand, and with random suites whose answer is known.
- The solver is given the right setpoints, hood draws, doors and failures, and its answer becomes the
  right readings and directions. Random writes to random suites are compared with a plain model, and
  with the physical laws.
- A write that only makes valves stick moves no air.
- The description is read correctly, including which doorways it protects.
- The server around all this works. That covers keeping an accepted write, answering a read with the
  registers that it asked for, Modbus headers and exception numbers, the log, exit codes, timeouts,
  memory, and clients that act at the same time.

`stet prove --thorough` runs the proofs, and `stet test --thorough --scripts` runs the tests.
