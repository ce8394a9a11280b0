# Fume Hood Pressure Suite

A Modbus TCP server that simulates the airflow in a suite of laboratories. You describe the rooms,
doorways and fume hoods in a file. Your building software then moves sashes, opens doors and changes
setpoints. After each write the server shares out the exhaust, sets the supply valves and solves the
leakage between rooms. It refuses a setting that would reverse the flow at a protected doorway.
In a [drill](#failure-drills), fans, valves and doors fail, and such a doorway can raise an alarm.

## Running it

    stet build
    tmp/main --listen 127.0.0.1:5020 --suite examples/chemistry.json

Modbus has no sign-in, so anyone who can reach that address can write.

Any Modbus client will do. This one raises the prep hood's sash until air comes backward through
the hatch, and then tries to raise it further:

```python
import socket, struct
server = socket.create_connection(("127.0.0.1", 5020))

def ask(function, address, value):
    server.sendall(struct.pack(">HHHBBHH", 1, 0, 6, 1, function, address, value))
    reply = server.recv(260)[7:]
    if reply[0] != function:
        return f"exception {reply[1]}"
    return "done" if function == 6 else struct.unpack(f">{value}h", reply[2:])

print(ask(6, 2000, 440))  # done
print(ask(4, 7000, 5))    # (1, 1, 1, 2, 1): doorway 3 is reversed
print(ask(4, 10018, 6))   # (0, 1, 2000, 0, 440, 1): by event 1, which took 2000 from 0 to 440
print(ask(6, 2000, 600))  # exception 4: that would reverse the protected store door
```

## Describing a suite

The file is JSON, like [examples/chemistry.json](examples/chemistry.json). It may have up to 100
rooms, 1,000 doorways and 1,000 hoods, each with a `name`. Flows are whole liters a second. If the
file has a mistake, the server says what it is and exits with code 2.

| In | Field | Meaning |
|-|-|-|
| the file | `exhaust_capacity_lps` | What the hoods' shared fan can draw at first |
| `rooms` | `setpoint_pa` | The intended pressure at first, relative to the outside, to 0.1 Pa |
| | `min_supply_lps`, `max_supply_lps` | The range of the supply valve |
| | `general_exhaust_lps` | A constant exhaust on a separate fan. The default is 0 |
| `doorways` | `clean`, `dirty` | The room on each side, or `outside`. Every room needs some route to `outside` |
| | `gap_cm2` | The area that leaks when the door is closed, at least 1 |
| | `door_cm2` | The area that opening it adds. The default, 0, describes a crack or a grille |
| | `protected` | Whether air must always flow from clean to dirty. The default is `false` |
| `hoods` | `room` | The room that it draws from |
| | `width_mm`, `max_sash_mm` | Its opening, with the sash right up. At most 10,000 by 3,000 |
| | `face_velocity_mps`, `min_exhaust_lps` | It needs this speed through its opening, and never less than this flow. The speed is from 0.01 to 2, in steps of 0.01 |

## Registers

Addresses are as on the wire, from 0. Room `r`, hood `h` and doorway `d` count from 0 in the file's
order. Pressures are signed 16-bit numbers, and the rest are unsigned.

**Holding registers** are read by function 3, and written by 6 or 16. A write of several is judged
as one change.

| Address | Setting |
|-|-|
| 0 | Exhaust capacity, L/s |
| 1000 + r | Intended pressure, in 0.1 Pa |
| 2000 + h | Sash height, mm |
| 3000 + h | 0 idle, 1 in use |
| 4000 + d | 0 closed, 1 open |

| Address | Failure, 0 at first |
|-|-|
| 5000 | The drill: 0 off, 1 on |
| 5001 | Percent of the exhaust capacity lost, 0 to 100 |
| 6000 + r | Supply valve: 0 working, 1 stuck, 2 shut, 3 wide open |
| 7000 + r | General exhaust: 0 running, 1 stopped |
| 8000 + d | Door: 0 as set, 1 forced open |

**Input registers** are read by function 4.

| Address | Reading |
|-|-|
| 0, 1, 2 | The numbers of rooms, hoods and doorways |
| 3 | How many containment alarms are raised |
| 4 | The exhaust capacity available now, L/s |
| 10 to 15 | The latest event |
| 1000 + r | Pressure, in 0.1 Pa |
| 2000 + r | Supply, L/s |
| 3000 + r | Supply valve: 0 holding the pressure, 1 fully open, 2 at its minimum, 3 a failure is acting on it |
| 4000 + h | Exhaust needed, L/s |
| 5000 + h | Exhaust drawn, L/s |
| 6000 + h | Alarm: 1 while the hood draws less than it needs |
| 7000 + d | Direction: 0 still, 1 clean to dirty, 2 reversed |
| 8000 + d | Flow in that direction, L/s |
| 9000 + d | Containment alarm: 1 while a protected doorway is still or reversed |
| 10000 + 6d | The event that started the doorway's latest reversal, kept after that has ended |
| 20000 + 6d | The event that last took the doorway's alarm from 0 to 1, kept after it clears |

An **event** is an accepted write that changed something. It takes six registers: its number (high
half, then low), the first holding register that it changed, that register's old and new values, and
how many registers it changed. All six are 0 if there has been no such event.

**Exceptions** are 1 for an unknown function, 2 for an address that isn't listed above, 3 for a bad
value or count, and 4 for a refused write. The server's log gives the reason for each refusal, with
the number and name of the doorway if one is at fault. A name may be of any length, and the log shows
its first 1,000 bytes.

**The scale** is -3276.8 to 3276.7 Pa for a room, and up to 65,535 L/s for a doorway. Any write that
would put a reading outside it is refused, even a failure.

## Shortages

When the fan can't give every hood what it needs, whether its capacity was lowered or lost in a
drill, the hoods in use share it in two rounds:

1. Each gets its minimum exhaust.
2. What's left tops them up to what they need.

Once they all have enough, the idle hoods share the rest in the same two rounds. So an idle hood gets
nothing, not even its minimum, while a hood in use is short.

Each round takes the hoods in the file's order, and serves one in full before the next. If the exhaust
runs out, that hood gets the remainder, and those after it get nothing in that round. A hood that
draws less than it needs raises its alarm, even when it has its minimum.

Say that the example's hoods need 225, 405 and 405 L/s, and the fan has 600. With all three in use,
they draw 225, 305 and 70. With only the last in use, they draw 125, 70 and 405.

## Failure drills

Failures act only while the drill is on, so you can prepare several and start them together. They
alter no setting's register, and ending the drill leaves them prepared.

- The hoods share the remaining capacity, rounded down, as in any [shortage](#shortages).
- A shut valve supplies 0, even below its minimum. A wide open one supplies its maximum.
- A stuck valve supplies what it really did just before the write that made the sticking act, fraction
  and all, so its supply register shows the same whole number. It keeps that until its failure register
  changes or the drill ends.

A write that only makes valves stick moves no air. Every pressure, supply and flow stays as it was,
within the solver's tolerance of 0.005 Pa and 0.005 L/s. So a reading can tip only where its true value
is that close to the edge between two answers: halfway between two steps of its register, a flow of
0.01 L/s for a direction or a containment alarm, or a working valve's limit for its state.

A failure may stop or reverse the flow at a protected doorway, which raises that doorway's alarm. It's
refused only if a reading would go off scale. In the example, the synthesis valve can't be shut with
both of that room's sashes right up, since the room would be at -3326.9 Pa.

During a drill, a valid setting is accepted exactly when both of these are true:

1. With the failures acting, every reading is on scale and no protected doorway's direction gets
   worse. Clean to dirty is best, then still, then reversed.
2. It would be accepted with the drill off. If only this one fails, the log says `only with the drill
   off` before the reason.

So your software can keep working while an alarm stands, and the drill can always be ended. In a suite
of 1,000 doorways, one write can run from the last doors into 5000. If it changes a door, all of it is
judged as a setting, and may be refused even if it would end the drill.

## The model

The flow through an opening is 0.0827 L/s for each cm², times the square root of the difference in
pascals. Below 0.001 Pa it's proportional to the difference. A room's valve supplies whatever holds
the setpoint. If that is outside its range, it stays at its limit, and the pressure moves until the
leakage makes up the rest, as it does around a failed valve. Only steady states are simulated.

## What's proved and what's tested

The proofs hold for every suite and every series of writes, with three gaps that they all share:
- They take the solver's pressures and flows as given. That those are right is only tested.
- They say nothing about a request that panics, as one would if the solver didn't finish.
- They cover decoding a request, carrying out a write, and working out one register. The server
  around those is only tested.

Proved of writes:
- A write is accepted exactly when it's valid and allowed. It's valid if each register exists and may
  hold its value.
  - If it leaves the drill off, it's allowed if every reading is on scale, and air flows from clean to
    dirty at every protected doorway.
  - If it leaves the drill on, a setting has to meet the [two conditions](#failure-drills), and a
    failure only has to be on scale.
- An invalid write is called a bad address if any of its registers is missing, and otherwise a bad
  value.
- A write that is refused leaves the simulation exactly as it was.
- An accepted write sets the holding registers that it names, and no others. If it changes any, it's
  the next event, and that event describes it.
- No write changes the suite itself, such as which doorways are protected.
- The pressures and flows are never left over from earlier settings or failures.

Proved of doorways:
- With the drill off, every protected doorway shows air flowing from clean to dirty.
- No write that changes a setting raises a containment alarm, or starts a reversal at a protected
  doorway.
- A doorway's containment alarm is raised exactly when it's protected and its air is still or
  reversed. Input register 3 counts those alarms.
- A doorway names the event that started its latest reversal, and the one that last raised its
  containment alarm. Nothing else changes those registers, and a raised containment alarm always names
  an event.

Proved of hoods:
- A hood's need is the least flow that covers both its minimum and its face velocity. Its alarm is
  raised exactly when it draws less than that.
- The hoods never draw more than the available capacity, and none is short while some is spare.
- No idle hood gets any exhaust while a hood in use is short.
- Among the hoods in use, and among the idle ones, none gets more than its minimum while another is
  below its own, or while an earlier one is short. None gets anything while an earlier one is below
  its minimum.
- Every hood in use has its minimum, if the available capacity covers all of their minimums. Every
  idle hood has its own, if it covers the idle ones' minimums on top of what the hoods in use need.

Proved of drills:
- A valid write that starts at 5000 and ends the drill is never refused. Nor is one that only prepares
  failures while the drill is off.
- With the drill off, no capacity is lost, no valve has failed, and the prepared failures make no
  difference to any pressure or flow. That every general exhaust then runs, and every door is as it
  was set, is only tested.
- A valve reads 3 exactly while a failure acts on it. Its supply then reads 0 if it's shut, and its
  maximum if it's wide open. As it sticks and while it's stuck, its supply doesn't change by any
  fraction, and nor does its supply reading. That the air around it stays as it was is only tested.

Proved of requests:
- Every well-formed request for function 3, 4, 6 or 16 is decoded as it was sent. Any other request
  for one of those is called a bad value, and the rest an unknown function.
- Each register shows what the tables above say, and no other address can be read.
- A write is confirmed only if it was accepted.

Checked at the start and on every change, since the solver isn't proved:
- The air balances, or the solver doesn't answer.
- The solver's answer obeys the rules for protected doorways. It's proved that no write gets past this
  check.

Only tested:
- That the solver finishes, and that its pressures and flows are right. It's compared with cases
  worked by hand, and with the physical laws on random suites, some of which have hundreds of equal
  doors or no working valve. On random suites whose answer is known, it has to come within 0.005 Pa
  and 0.005 L/s. A register can still be one step off where the true value is that close to halfway
  between two, and a valve that just holds its setpoint at its limit may show either state.
- That the solver is given the right setpoints, hood draws, doors and failures, and that its answer
  becomes the right readings and directions. Random writes and drills on random suites are compared
  with a plain model, which says how each has to end and what every register then holds. The model uses
  the same solver, so the registers are also checked against the flow formula and the balance of air.
- That a write which only makes valves stick moves no air. Valves are made to stick in random states of
  random suites, and the readings are compared with the unrounded air from before.
- Reading the description, including which doorways it protects, and the settings at the start.
- That a read is answered with the registers that it asked for, from the right table, and that an
  accepted write is kept for later requests.
- Modbus headers, the exceptions' numbers, the log's reasons, timeouts, a full server, and clients
  that act at the same time.
- That a request stays within its connection's memory, even in the largest suite or with names of
  millions of letters.

On the largest suite, a write takes about 12 ms, and the server about 16 MB. A setting during a drill
is solved twice, so it takes twice as long. The slowest of 400,000 random suites took 0.4 s to solve,
and other clients wait for that long.
