// These tests run the real main on a simulated network and clock, with the example suite.
import tasks
import server/scenarios { checkpoint, send_sigterm }
import ./fixtures { example }
import ./scenes/client {
  drill_registers, every_reading, every_register, expect_refused, hatch_cause, holding, input,
  write,
}

const arguments: [Str] = ["--listen", "127.0.0.1:8090", "--suite", "suite.json"]

pub fn with_server(described: [u8] = example, scene: fn()) {
  scenarios.run(main, settings: arguments, files: [("suite.json", described)], scene)
}

test "when capacity runs short, idle hoods are starved first and raise their alarms"
    with scenarios {
  with_server(() => {
    expect input(0, 3) == [4, 3, 5]
    expect input(5000, 3) == [60, 70, 70] and input(6000, 3) == [0, 0, 0]

    expect write(3000, [1, 0, 1]) is none and write(2000, [300, 600, 600]) is none
    expect input(4000, 3) == [225, 540, 540]
    expect input(5000, 3) == [225, 435, 540] and input(6000, 3) == [0, 1, 0]

    expect write(0, [764]) is none
    expect input(5000, 3) == [225, 0, 539] and input(6000, 3) == [0, 1, 1]

    expect write(0, [1305]) is none and input(6000, 3) == [0, 0, 0]
  })
}

test "the suite starts at its intended pressures" with scenarios {
  with_server(() => {
    expect input(1000, 4) == [-25, -100, -200, -300] and input(3000, 4) == [0, 0, 0, 0]

    // These were worked out by hand. The entrance passes 0.0827 * 300 * sqrt(2.5), which is 39.2.
    expect input(8000, 5) == [39, 45, 69, 13, 37] and input(7000, 5) == [1, 1, 1, 1, 1]
    expect input(2000, 4) == [75, 105, 118, 43]
  })
}

test "raising a sash opens the room's valve, until it can open no further" with scenarios {
  with_server(() => {
    expect write(2000, [300]) is none
    expect input(2000, 4) == [75, 270, 118, 43] and input(1000, 4) == [-25, -100, -200, -300]

    expect write(2000, [440]) is none
    expect input(2001) == [300] and input(3000, 4) == [0, 1, 0, 0]
    expect input(1001)[0] < -200 and input(7000, 5) == [1, 1, 1, 2, 1]
  })
}

test "an open door lets its two sides even out" with scenarios {
  with_server(() => {
    expect write(4000, [1]) is none
    expect input(1000, 4) == [0, -100, -200, -300] and input(3000, 4) == [2, 0, 0, 0]
    expect input(8000, 3) == [126, 52, 74] and input(7000) == [1]
  })
}

test "a setpoint that would reverse or stop a protected flow changes no register" with scenarios {
  with_server(() => {
    expect_refused(1001, [-24], `backward at the protected doorway 1, "prep door"`)
    expect_refused(1001, [-25], `still at the protected doorway 1, "prep door"`)
    expect_refused(
      1000,
      [-30, -110, -210, -100],
      `backward at the protected doorway 4, "store door"`,
    )
    expect write(1001, [-26]) is none
  })
}

test "a refusal tells apart doorways that share a name" with scenarios {
  alike = example.replace("prep door", "door").replace("store door", "door")
  with_server(alike, () => {
    expect_refused(1001, [-24], `doorway 1, door`)
    expect_refused(2000, [600], `doorway 4, door`)
  })
}

test "a refusal at a doorway with a very long name is answered and logged" with scenarios {
  long_named = example.replace("store door", "x".repeat(5_000_000))
  with_server(long_named, () => {
    expect_refused(2000, [600], "air would flow backward at the protected doorway 4")
    expect_refused(1003, [-100], "air would stand still at the protected doorway 4")
    expect write(5000, [1, 100]) is none
    expect_refused(2000, [600], "only with the drill off")
    expect input(10, 6) == [0, 1, 5000, 0, 1, 2]
  })
}

test "the log shows a name's first 1,000 bytes, and marks one that has more" with scenarios {
  shown = "x".repeat(1_000)
  (rest, mark) = each(("", ""), ("x", "..."), ("😀".repeat(100), "..."))
  long_named = example.replace("store door", shown + rest)
  with_server(long_named, () => { expect_refused(2000, [600], "doorway 4, \"{shown}{mark}\"") })
}

test "a sash, a hood's use and the capacity can each be refused" with scenarios {
  with_server(() => {
    expect_refused(2000, [600], "store door")
    expect write(3001, [1]) is none and write(2000, [0, 600, 600]) is none
    expect write(2000, [600]) == 4

    // With the other hoods taking most of the exhaust, the prep hood's sash may go right up.
    expect write(3002, [1]) is none and write(2000, [600]) is none
    expect_refused(3000, [1], "store door")
    expect_refused(0, [2000], "store door")
  })
}

test "a door that would reverse the flow at another is refused" with scenarios {
  with_server(() => {
    expect write(1002, [-1500, -120]) is none and write(2000, [300]) is none
    expect_refused(4003, [1], "store door")
  })
}

test "a write of several registers is judged by where it ends up" with scenarios {
  with_server(() => {
    expect write(1003, [-80]) == 4
    expect write(1001, [-50, -200, -80]) is none and input(1001, 3) == [-50, -200, -80]
    expect write(1001, [-100]) == 4
    expect write(1001, [-100, -200, -300]) is none
  })
}

test "a setpoint is judged by the airflow that it gives, even if it can't be reached"
    with scenarios {
  with_server(() => {
    expect write(1000, [-110]) is none
    expect input(3000) == [2] and input(1000)[0] > -100 and input(7001) == [1]
  })
}

test "of two settings that are only safe apart, one is refused" with scenarios {
  with_server(() => {
    codes = simulate(
      only: [],
      () => tasks.map_index(2, i => write([1001, 1003][i], [[-250, -200][i]], "client-{i}")),
    )
    expect codes == [none, 4] or codes == [4, none]
    expect holding(1001, 3)
      == if codes[0] is none { [-250, -200, -300] } else { [-100, -200, -200] }
    expect input(7004) == [1]
  })
}

test "a reversal names the event that started it, until another one starts" with scenarios {
  with_server(() => {
    expect write(2000, [300]) is none and hatch_cause() == [0, 0, 0, 0, 0, 0]
    expect write(2000, [440]) is none and input(7003) == [2]
    expect hatch_cause() == [0, 2, 2000, 300, 440, 1]

    // Neither making it worse nor ending it changes its cause.
    expect write(2000, [445]) is none and input(7003) == [2]
    expect write(2000, [0]) is none and input(7003) == [1]
    expect hatch_cause() == [0, 2, 2000, 300, 440, 1] and input(10, 6) == [0, 4, 2000, 445, 0, 1]

    expect write(1000, [-25, -150, -120, -300]) is none and input(7003) == [2]
    expect hatch_cause() == [0, 5, 1001, -100, -150, 2]
  })
}

test "a write that changes nothing isn't an event" with scenarios {
  with_server(() => {
    expect write(2000, [0, 0, 0]) is none and input(10, 6) == [0, 0, 0, 0, 0, 0]
  })
}

test "a restart forgets every setting, failure and event" with scenarios {
  with_server(() => {
    at_first = every_register()
    expect write(3000, [1]) is none and write(2000, [440]) is none and input(7003) == [2]
    expect write(7003, [1]) is none and write(5000, [1]) is none and input(3) == [1]
    scenarios.close("a")
    send_sigterm()
    scenarios.start([])
    expect every_register() == at_first
  })
}

test "a shutdown doesn't wait for an idle client" with scenarios {
  with_server(() => {
    expect holding(0) == [1200]
    since = checkpoint()
    send_sigterm()
    expect since.exit_codes() == [0]
    expect checkpoint().at - since.at < 1000
  })
}

fn expect_no_start(described: [u8], message: Str, environment: Str = "") {
  scenarios.run(main, autostart: false, files: [("suite.json", described)], () => {
    result = scenarios.run_command("{environment} {arguments.join(" ")}")
    expect result.exit_code == 2 and result.stderr.contains(message)
  })
}

test "a mistake in the description stops the server from starting" with scenarios {
  expect_no_start(example.replace(`"room": "prep"`, `"room": "attic"`), "no room named attic")
}

test "a misspelled field can't leave a doorway unprotected" with scenarios {
  expect_no_start(example.replace("protected", "protectd"), "protectd")
}

test "a misspelled field is a mistake, even where Stet's programs are told only to warn"
    with scenarios {
  misspelled = example.replace("protected", "protectd")
  expect_no_start(misspelled, "protectd", environment: "STET_UNKNOWN_KEYS=warn")
}

test "a setting whose pressure no register could hold is refused" with scenarios {
  tight = example.replace(`"gap_cm2": 200`, `"gap_cm2": 1`)
  with_server(tight, () => {
    since = checkpoint()
    expect write(1001, [-32_767, -32_768, -32_768]) is none
    expect write(2000, [600]) == 4 and holding(2000) == [0]
    expect since.was_logged("too large for its register")
  })
}

test "a tight room shows the pressure that the formula gives" with scenarios {
  vault = concat([
    `{ "exhaust_capacity_lps": 0, "hoods": [], "rooms": [{ "name": "vault", "setpoint_pa": -10,`,
    `"min_supply_lps": 0, "max_supply_lps": 0, "general_exhaust_lps": 4 }],`,
    `"doorways": [{ "name": "crack", "clean": "outside", "dirty": "vault", "gap_cm2": 1 }] }`,
  ])
  with_server(vault, () => {
    expect input(1000) == [-23_394]  // The square of 4 / 0.0827 is 2339.4.
    expect write(1000, [-23_380]) is none and input(1000) == [-23_394]
  })
}

test "a safe setting is accepted with hundreds of large doors open" with scenarios {
  door = `{ "name": "door", "clean": "hall", "dirty": "bay", "gap_cm2": 100, "door_cm2": 65535 },`
  hangar = concat([
    `{ "exhaust_capacity_lps": 0, "hoods": [], "rooms": [`,
    `{ "name": "hall", "setpoint_pa": -10, "min_supply_lps": 0, "max_supply_lps": 1000 },`,
    `{ "name": "bay", "setpoint_pa": -10, "min_supply_lps": 0, "max_supply_lps": 0,`,
    `"general_exhaust_lps": 500 }], "doorways": [`,
    door.repeat(492),
    `{ "name": "entrance", "clean": "outside", "dirty": "hall", "gap_cm2": 100 }] }`,
  ])
  with_server(hangar, () => {
    for first in 0..492 by 123 { expect write(4000 + first, List.filled(123, 1)) is none }
    expect write(1000, [-49]) is none and input(1000, 2) == [-49, -49]
    expect input(2000, 2) == [482, 0]  // The other 18.3 L/s comes in at the entrance.
  })
}

test "a suite can't start with a protected doorway reversed" with scenarios {
  expect_no_start(example.replace(`"setpoint_pa": -30`, `"setpoint_pa": -9`), "store door")
}

test "preparing a failure is an event, and changes no reading" with scenarios {
  with_server(() => {
    before = every_reading()
    expect drill_registers() == List.filled(15, 0)
    expect write(5001, [100]) is none and write(7001, [1]) is none and write(8004, [1]) is none
    expect write(6000, [0, 1, 2, 3]) is none and input(10, 6) == [0, 4, 6001, 0, 1, 3]
    expect drill_registers() == [0, 100, 0, 1, 2, 3, 0, 1, 0, 0, 0, 0, 0, 0, 1]
    expect every_reading() == before
  })
}

test "the hoods share what is left of the fan, rounded down" with scenarios {
  with_server(() => {
    expect write(3001, [1, 1]) is none and write(2001, [500, 500]) is none
    expect write(5000, [1, 50]) is none and input(4) == [600] and holding(0) == [1200]
    expect input(5000, 3) == [0, 450, 150] and input(6000, 3) == [1, 0, 1]
    expect write(0, [1199]) is none and input(4) == [599] and input(5000, 3) == [0, 450, 149]
  })
}

test "a setting that is safe only because of a failure is refused" with scenarios {
  with_server(() => {
    expect write(5000, [1, 100]) is none and input(7000, 5) == [1, 1, 1, 2, 1]
    expect input(3) == [0] and input(9003) == [0] and hatch_cause() == [0, 1, 5000, 0, 1, 2]
    expect_refused(
      2000,
      [600],
      `only with the drill off, air would flow backward at the protected doorway 4, "store door"`,
    )
  })
}

test "a setting that is unsafe either way isn't blamed on the drill being off" with scenarios {
  with_server(() => {
    expect write(5000, [1, 10]) is none
    expect_refused(2000, [600], "at 2000: air would flow backward at the protected doorway 4")
  })
}

test "a stuck valve keeps its supply until it's freed" with scenarios {
  with_server(() => {
    expect write(2001, [500, 500]) is none and write(5000, [1]) is none and write(6002, [1]) is none
    expect input(2002) == [878] and input(3002) == [3] and input(1002) == [-200]
    expect_refused(2001, [0], "at 2001: air would flow backward")
    expect write(2001, [480]) is none and input(2002) == [878] and input(1002) == [-140]
    expect write(6002, [1]) is none and input(10, 2) == [0, 4]
    expect write(2001, [500]) is none and input(1002) == [-200]
    expect write(6002, [0]) is none
    expect input(2002) == [878] and input(3002) == [0] and input(1002) == [-200]

    // Once it's freed, it follows the sash again.
    expect write(2001, [480]) is none
    expect input(2002) == [860] and input(3002) == [0] and input(1002) == [-200]
  })
}

test "a tight room keeps its pressure when its valve sticks, in each drill" with scenarios {
  tight_store = example
    .replace(`"gap_cm2": 100,`, `"gap_cm2": 2,`)
    .replace(`"max_supply_lps": 100,`, `"max_supply_lps": 200,`)
  with_server(tight_store, () => {
    expect write(1003, [-150]) is none and write(6003, [1]) is none and write(5000, [1]) is none
    expect input(1003) == [-150] and input(2003) == [80] and input(3003) == [3]
    expect input(7004) == [1] and input(9004) == [0] and input(3) == [0]
    expect input(20_024, 6) == [0, 0, 0, 0, 0, 0]

    expect write(1003, [-200]) is none and input(1003) == [-150] and input(2003) == [80]
    expect write(5000, [0]) is none
    expect input(1003) == [-200] and input(2003) == [79] and input(3003) == [0]
    expect write(5000, [1]) is none
    expect input(1003) == [-200] and input(2003) == [79] and input(3003) == [3]
  })
}

test "a valve that sticks doesn't reverse a doorway that has little flow" with scenarios {
  with_server(() => {
    expect write(2000, [403]) is none and write(5000, [1]) is none and write(6002, [1]) is none
    expect input(7000, 5) == [1, 1, 1, 1, 1] and input(2002) == [131]
    expect hatch_cause() == [0, 0, 0, 0, 0, 0]
  })
}

test "every valve can stick at once, and no air moves" with scenarios {
  with_server(() => {
    expect write(6000, [1, 1, 1, 1]) is none and write(5000, [1]) is none
    expect input(1000, 4) == [-25, -100, -200, -300] and input(2000, 4) == [75, 105, 118, 43]
    expect input(3000, 4) == [3, 3, 3, 3] and input(8000, 5) == [39, 45, 69, 13, 37]
  })
}

test "a valve sticks where it was before the drill started, and anew in each drill" with scenarios {
  with_server(() => {
    expect write(6001, [1]) is none and write(2000, [300]) is none and input(2001) == [270]
    expect write(5000, [1, 100]) is none and input(2001) == [270]
    expect write(2000, [0]) is none and input(2001) == [270]
    expect write(5000, [0]) is none and input(2001) == [105] and input(3001) == [0]
    expect write(5000, [1]) is none and input(2001) == [105] and input(3001) == [3]
  })
}

test "a valve can stick shut, below its minimum, or wide open" with scenarios {
  with_server(() => {
    expect write(5000, [1]) is none and write(6001, [2]) is none and input(2001) == [0]
    expect write(6001, [1]) is none and input(2001) == [0]
    expect write(6001, [3]) is none and write(6001, [1]) is none and input(2001) == [300]
  })
}

test "a failure has to be valid, and to keep the readings on scale" with scenarios {
  with_server(() => {
    expect write(2001, [600, 600]) is none and write(5000, [1]) is none
    expect_refused(6002, [2], "too large for its register")
    expect write(5001, [101]) == 3 and write(6000, [4]) == 3 and write(5001, [101, 0]) == 2
    expect input(10, 2) == [0, 2]

    // That failure can still be prepared, but then the drill can't start.
    expect write(5000, [0]) is none and write(6002, [2]) is none
    expect_refused(5000, [1], "too large for its register")

    // With the fan lost too it's on scale. The fan then can't come back alone, but the drill can
    // end.
    expect write(5000, [1, 100]) is none
    expect_refused(5001, [0], "too large for its register")
    expect write(5000, [0, 0]) is none
  })
}

test "a valve fails open, and the software recovers while the alarms stand" with scenarios {
  with_server(() => {
    expect write(6002, [3]) is none
    expect input(1000, 4) == [-25, -100, -200, -300] and input(3002) == [0]

    expect write(5000, [1]) is none and input(2002) == [1000] and input(3002) == [3]
    expect input(7000, 5) == [2, 0, 2, 2, 1] and input(9000, 5) == [0, 1, 1, 0, 0]
    expect input(3) == [2] and input(10_006, 6) == [0, 0, 0, 0, 0, 0]
    for cause in [10_012, 20_006, 20_012] { expect input(cause, 6) == [0, 2, 5000, 0, 1, 1] }

    expect write(2001, [100]) is none and input(7000, 5) == [2, 1, 2, 2, 1] and input(3) == [1]
    expect write(2001, [600, 600]) is none and input(7000, 5) == [1, 1, 1, 1, 1] and input(3) == [0]
    for cause in [20_006, 20_012] { expect input(cause, 6) == [0, 2, 5000, 0, 1, 1] }
  })
}

test "a stopped exhaust raises an alarm for still air, which isn't a reversal" with scenarios {
  with_server(() => {
    expect write(5000, [1]) is none and write(7003, [1]) is none
    expect input(1003) == [-100] and input(7004) == [0] and input(9004) == [1]
    expect input(20_024, 6) == [0, 2, 7003, 0, 1, 1] and input(10_024, 6) == [0, 0, 0, 0, 0, 0]

    expect write(7003, [0]) is none and input(1003) == [-300] and input(9004) == [0]
    expect input(20_024, 6) == [0, 2, 7003, 0, 1, 1]
  })
}

test "only a failure may reverse still air, and the alarm keeps its first cause" with scenarios {
  with_server(() => {
    expect write(5000, [1]) is none and write(7003, [1]) is none and input(7004) == [0]
    expect_refused(1003, [-50], "at 1003: air would flow backward at the protected doorway 4")
    expect write(6003, [3]) is none and input(7004) == [2]
    expect input(10_024, 6) == [0, 3, 6003, 0, 3, 1] and input(20_024, 6) == [0, 2, 7003, 0, 1, 1]
  })
}

test "a door can be forced where it couldn't be opened, until the drill ends" with scenarios {
  with_server(() => {
    expect write(2001, [600, 600]) is none and write(5000, [1]) is none
    expect_refused(4002, [1], "prep door")
    expect write(8002, [1]) is none and holding(4002) == [0]
    expect input(7000, 5) == [1, 2, 1, 1, 1] and input(9001) == [1]
    for cause in [10_006, 20_006] { expect input(cause, 6) == [0, 3, 8002, 0, 1, 1] }

    expect write(5000, [0]) is none and input(7000, 5) == [1, 1, 1, 1, 1]
    expect input(1000, 4) == [-25, -100, -499, -300] and holding(8002) == [1]
  })
}

test "a setting that races with a failure is judged by which came first" with scenarios {
  with_server(() => {
    expect write(2001, [500, 500]) is none and write(6002, [1]) is none
    codes = simulate(
      only: [],
      () => tasks.map_index(2, i => write([5000, 2001][i], [[1, 0][i]], "client-{i}")),
    )
    expect codes == [none, 4] or codes == [none, none]
    expect holding(2001) + input(2002) == if codes[1] is none { [0, 498] } else { [500, 878] }
    expect input(3) == [0]
  })
}

fn expect_hoods(draws: [Int], alarms: [Int]) {
  expect input(5000, 3) == draws and input(6000, 3) == alarms
}

test "when half of the fan is lost, every hood in use keeps its minimum" with scenarios {
  with_server(() => {
    expect write(3000, [1, 1, 1]) is none and write(2000, [300, 450, 450]) is none
    expect_hoods([225, 405, 405], alarms: [0, 0, 0])
    expect write(5000, [1, 50]) is none
    expect_hoods([225, 305, 70], alarms: [0, 1, 1])
    expect write(5001, [75]) is none and input(2000, 4) == [75, 205, 118, 43]
    expect_hoods([160, 70, 70], alarms: [1, 1, 1])
    expect write(5000, [0]) is none
    expect_hoods([225, 405, 405], alarms: [0, 0, 0])
  })
}

test "with barely enough for the minimums, they're served in order" with scenarios {
  with_server(() => {
    expect write(3000, [1, 1, 1]) is none and write(2000, [300, 450, 450]) is none
    for (capacity, draws) in [
      (201, [61, 70, 70]),
      (200, [60, 70, 70]),
      (199, [60, 70, 69]),
      (100, [60, 40, 0]),
      (0, [0, 0, 0]),
    ] {
      expect write(0, [capacity]) is none
      expect_hoods(draws, alarms: [1, 1, 1])
    }
  })
}

test "idle hoods whose sashes were left up keep their minimums" with scenarios {
  with_server(() => {
    expect write(2000, [300, 450, 450]) is none and write(0, [900]) is none
    expect_hoods([225, 405, 270], alarms: [0, 0, 1])
    expect write(0, [600]) is none
    expect_hoods([225, 305, 70], alarms: [0, 1, 1])
  })
}

fn use_only_the_last_hood() {
  expect write(3002, [1]) is none and write(2000, [300, 450, 450]) is none
}

test "idle hoods share what the one in use leaves, minimums first" with scenarios {
  with_server(() => {
    use_only_the_last_hood()
    expect write(0, [600]) is none and input(2000, 4) == [75, 170, 453, 43]
    expect_hoods([125, 70, 405], alarms: [1, 1, 0])
  })
}

// This is rule 3 in NOTES.md.
test "an idle hood doesn't get its minimum at the cost of a hood in use" with scenarios {
  with_server(() => {
    use_only_the_last_hood()
    expect write(0, [535]) is none
    expect_hoods([60, 70, 405], alarms: [1, 1, 0])
    expect write(0, [534]) is none
    expect_hoods([60, 69, 405], alarms: [1, 1, 0])
    expect write(0, [405]) is none
    expect_hoods([0, 0, 405], alarms: [1, 1, 0])
    expect write(5000, [1, 20]) is none
    expect_hoods([0, 0, 324], alarms: [1, 1, 1])
  })
}

test "a write is judged by the shares that the two rounds give" with scenarios {
  with_server(() => {
    expect write(3000, [1, 1, 1]) is none and write(0, [450]) is none
    expect write(2000, [600]) is none
    expect_hoods([310, 70, 70], alarms: [1, 0, 0])
    expect input(1001) == [-209] and input(7000, 5) == [1, 1, 1, 2, 1]
    expect_refused(0, [600], `backward at the protected doorway 4, "store door"`)
  })
}

test "a closed hood in use keeps its flow" with scenarios {
  with_server(() => {
    expect write(3000, [1, 1, 1]) is none and write(2001, [450]) is none
    expect write(0, [535]) is none
    expect_hoods([60, 405, 70], alarms: [0, 0, 0])
    expect write(0, [534]) is none
    expect_hoods([60, 404, 70], alarms: [0, 1, 0])
  })
}
