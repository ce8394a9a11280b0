// The pressures, supplies and flows that the settings give.
import server/scenarios
import ../fixtures { example }
import ../main { with_server }
import ./client { input, write }

test "the suite starts at its intended pressures" with scenarios {
  with_server(() => {
    expect input(1000, 4) == [-25, -100, -200, -300] and input(3000, 4) == [0, 0, 0, 0]

    // These were worked out by hand. The entrance passes 0.0827 * 300 * sqrt(2.5), which is 39.2.
    expect input(8000, 5) == [39, 45, 69, 13, 37] and input(7000, 5) == [1, 1, 1, 1, 1]
    expect input(2000, 4) == [75, 105, 118, 43]
  })
}

test "raising a sash opens the room's valve, until it can open no further" with scenarios {
  with_server(() => {
    expect write(2000, [300]) is none
    expect input(2000, 4) == [75, 270, 118, 43] and input(1000, 4) == [-25, -100, -200, -300]

    expect write(2000, [440]) is none
    expect input(2001) == [300] and input(3000, 4) == [0, 1, 0, 0]
    expect input(1001)[0] < -200 and input(7000, 5) == [1, 1, 1, 2, 1]
  })
}

test "an open door lets its two sides even out" with scenarios {
  with_server(() => {
    expect write(4000, [1]) is none
    expect input(1000, 4) == [0, -100, -200, -300] and input(3000, 4) == [2, 0, 0, 0]
    expect input(8000, 3) == [126, 52, 74] and input(7000) == [1]
  })
}

test "a flow that is too small to read still has a direction" with scenarios {
  tight_store = example
    .replace(`"gap_cm2": 100,`, `"gap_cm2": 1,`)
    .replace(`"max_supply_lps": 100,`, `"max_supply_lps": 200,`)
  with_server(tight_store, () => {
    expect write(1003, [-101]) is none
    expect input(7004) == [1] and input(8004) == [0] and input(9004) == [0]
  })
}

test "a tight room shows the pressure that the formula gives" with scenarios {
  vault = concat([
    `{ "exhaust_capacity_lps": 0, "hoods": [], "rooms": [{ "name": "vault", "setpoint_pa": -10,`,
    `"min_supply_lps": 0, "max_supply_lps": 0, "general_exhaust_lps": 4 }],`,
    `"doorways": [{ "name": "crack", "clean": "outside", "dirty": "vault", "gap_cm2": 1 }] }`,
  ])
  with_server(vault, () => {
    expect input(1000) == [-23_394]  // The square of 4 / 0.0827 is 2339.4.
    expect write(1000, [-23_380]) is none and input(1000) == [-23_394]
  })
}

test "a safe setting is accepted with hundreds of large doors open" with scenarios {
  door = `{ "name": "door", "clean": "hall", "dirty": "bay", "gap_cm2": 100, "door_cm2": 65535 },`
  hangar = concat([
    `{ "exhaust_capacity_lps": 0, "hoods": [], "rooms": [`,
    `{ "name": "hall", "setpoint_pa": -10, "min_supply_lps": 0, "max_supply_lps": 1000 },`,
    `{ "name": "bay", "setpoint_pa": -10, "min_supply_lps": 0, "max_supply_lps": 0,`,
    `"general_exhaust_lps": 500 }], "doorways": [`,
    door.repeat(492),
    `{ "name": "entrance", "clean": "outside", "dirty": "hall", "gap_cm2": 100 }] }`,
  ])
  with_server(hangar, () => {
    for first in 0..492 by 123 { expect write(4000 + first, List.filled(123, 1)) is none }
    expect write(1000, [-49]) is none and input(1000, 2) == [-49, -49]
    expect input(2000, 2) == [482, 0]  // The other 18.3 L/s comes in at the entrance.
  })
}
