// These tests run the real main on a simulated network and clock, with the example suite.
import tasks
import server/scenarios { checkpoint, send_sigterm }
import ./fixtures { example }
import ./scenes/client { every_register, expect_refused, hatch_cause, holding, input, write }

const arguments: [Str] = ["--listen", "127.0.0.1:8090", "--suite", "suite.json"]

pub fn with_server(described: [u8] = example, scene: fn()) {
  scenarios.run(main, settings: arguments, files: [("suite.json", described)], scene)
}

test "when capacity runs short, idle hoods are starved first and raise their alarms"
    with scenarios {
  with_server(() => {
    expect input(0, 3) == [4, 3, 5]
    expect input(5000, 3) == [60, 70, 70] and input(6000, 3) == [0, 0, 0]

    expect write(3000, [1, 0, 1]) is none and write(2000, [300, 600, 600]) is none
    expect input(4000, 3) == [225, 540, 540]
    expect input(5000, 3) == [225, 435, 540] and input(6000, 3) == [0, 1, 0]

    expect write(0, [764]) is none
    expect input(5000, 3) == [225, 0, 539] and input(6000, 3) == [0, 1, 1]

    expect write(0, [1305]) is none and input(6000, 3) == [0, 0, 0]
  })
}

test "a restart forgets every setting, failure and event" with scenarios {
  with_server(() => {
    at_first = every_register()
    expect write(3000, [1]) is none and write(2000, [440]) is none and input(7003) == [2]
    expect write(7003, [1]) is none and write(5000, [1]) is none and input(3) == [1]
    scenarios.close("a")
    send_sigterm()
    scenarios.start([])
    expect every_register() == at_first
  })
}

test "a shutdown doesn't wait for an idle client" with scenarios {
  with_server(() => {
    expect holding(0) == [1200]
    since = checkpoint()
    send_sigterm()
    expect since.exit_codes() == [0]
    expect checkpoint().at - since.at < 1000
  })
}

fn expect_no_start(described: [u8], message: Str, environment: Str = "") {
  scenarios.run(main, autostart: false, files: [("suite.json", described)], () => {
    result = scenarios.run_command("{environment} {arguments.join(" ")}")
    expect result.exit_code == 2 and result.stderr.contains(message)
  })
}

test "a mistake in the description stops the server from starting" with scenarios {
  expect_no_start(example.replace(`"room": "prep"`, `"room": "attic"`), "no room named attic")
}

test "a misspelled field can't leave a doorway unprotected" with scenarios {
  expect_no_start(example.replace("protected", "protectd"), "protectd")
}

test "a misspelled field is a mistake, even where Stet's programs are told only to warn"
    with scenarios {
  misspelled = example.replace("protected", "protectd")
  expect_no_start(misspelled, "protectd", environment: "STET_UNKNOWN_KEYS=warn")
}

test "a suite can't start with a protected doorway reversed" with scenarios {
  expect_no_start(example.replace(`"setpoint_pa": -30`, `"setpoint_pa": -9`), "store door")
}

test "the hoods share what is left of the fan, rounded down" with scenarios {
  with_server(() => {
    expect write(3001, [1, 1]) is none and write(2001, [500, 500]) is none
    expect write(5000, [1, 50]) is none and input(4) == [600] and holding(0) == [1200]
    expect input(5000, 3) == [0, 450, 150] and input(6000, 3) == [1, 0, 1]
    expect write(0, [1199]) is none and input(4) == [599] and input(5000, 3) == [0, 450, 149]
  })
}

test "a setting that is safe only because of a failure is refused" with scenarios {
  with_server(() => {
    expect write(5000, [1, 100]) is none and input(7000, 5) == [1, 1, 1, 2, 1]
    expect input(3) == [0] and input(9003) == [0] and hatch_cause() == [0, 1, 5000, 0, 1, 2]
    expect_refused(
      2000,
      [600],
      `only with the drill off, air would flow backward at the protected doorway 4, "store door"`,
    )
  })
}

test "a setting that is unsafe either way isn't blamed on the drill being off" with scenarios {
  with_server(() => {
    expect write(5000, [1, 10]) is none
    expect_refused(2000, [600], "at 2000: air would flow backward at the protected doorway 4")
  })
}

test "a stuck valve keeps its supply until it's freed" with scenarios {
  with_server(() => {
    expect write(2001, [500, 500]) is none and write(5000, [1]) is none and write(6002, [1]) is none
    expect input(2002) == [878] and input(3002) == [3] and input(1002) == [-200]
    expect_refused(2001, [0], "at 2001: air would flow backward")
    expect write(2001, [480]) is none and input(2002) == [878] and input(1002) == [-140]
    expect write(6002, [1]) is none and input(10, 2) == [0, 4]
    expect write(2001, [500]) is none and input(1002) == [-200]
    expect write(6002, [0]) is none
    expect input(2002) == [878] and input(3002) == [0] and input(1002) == [-200]

    // Once it's freed, it follows the sash again.
    expect write(2001, [480]) is none
    expect input(2002) == [860] and input(3002) == [0] and input(1002) == [-200]
  })
}

test "a tight room keeps its pressure when its valve sticks, in each drill" with scenarios {
  tight_store = example
    .replace(`"gap_cm2": 100,`, `"gap_cm2": 2,`)
    .replace(`"max_supply_lps": 100,`, `"max_supply_lps": 200,`)
  with_server(tight_store, () => {
    expect write(1003, [-150]) is none and write(6003, [1]) is none and write(5000, [1]) is none
    expect input(1003) == [-150] and input(2003) == [80] and input(3003) == [3]
    expect input(7004) == [1] and input(9004) == [0] and input(3) == [0]
    expect input(20_024, 6) == [0, 0, 0, 0, 0, 0]

    expect write(1003, [-200]) is none and input(1003) == [-150] and input(2003) == [80]
    expect write(5000, [0]) is none
    expect input(1003) == [-200] and input(2003) == [79] and input(3003) == [0]
    expect write(5000, [1]) is none
    expect input(1003) == [-200] and input(2003) == [79] and input(3003) == [3]
  })
}

test "a valve that sticks doesn't reverse a doorway that has little flow" with scenarios {
  with_server(() => {
    expect write(2000, [403]) is none and write(5000, [1]) is none and write(6002, [1]) is none
    expect input(7000, 5) == [1, 1, 1, 1, 1] and input(2002) == [131]
    expect hatch_cause() == [0, 0, 0, 0, 0, 0]
  })
}

test "every valve can stick at once, and no air moves" with scenarios {
  with_server(() => {
    expect write(6000, [1, 1, 1, 1]) is none and write(5000, [1]) is none
    expect input(1000, 4) == [-25, -100, -200, -300] and input(2000, 4) == [75, 105, 118, 43]
    expect input(3000, 4) == [3, 3, 3, 3] and input(8000, 5) == [39, 45, 69, 13, 37]
  })
}

test "a valve sticks where it was before the drill started, and anew in each drill" with scenarios {
  with_server(() => {
    expect write(6001, [1]) is none and write(2000, [300]) is none and input(2001) == [270]
    expect write(5000, [1, 100]) is none and input(2001) == [270]
    expect write(2000, [0]) is none and input(2001) == [270]
    expect write(5000, [0]) is none and input(2001) == [105] and input(3001) == [0]
    expect write(5000, [1]) is none and input(2001) == [105] and input(3001) == [3]
  })
}

test "a valve can stick shut, below its minimum, or wide open" with scenarios {
  with_server(() => {
    expect write(5000, [1]) is none and write(6001, [2]) is none and input(2001) == [0]
    expect write(6001, [1]) is none and input(2001) == [0]
    expect write(6001, [3]) is none and write(6001, [1]) is none and input(2001) == [300]
  })
}

test "a failure has to be valid, and to keep the readings on scale" with scenarios {
  with_server(() => {
    expect write(2001, [600, 600]) is none and write(5000, [1]) is none
    expect_refused(6002, [2], "too large for its register")
    expect write(5001, [101]) == 3 and write(6000, [4]) == 3 and write(5001, [101, 0]) == 2
    expect input(10, 2) == [0, 2]

    // That failure can still be prepared, but then the drill can't start.
    expect write(5000, [0]) is none and write(6002, [2]) is none
    expect_refused(5000, [1], "too large for its register")

    // With the fan lost too it's on scale. The fan then can't come back alone, but the drill can
    // end.
    expect write(5000, [1, 100]) is none
    expect_refused(5001, [0], "too large for its register")
    expect write(5000, [0, 0]) is none
  })
}

test "a valve fails open, and the software recovers while the alarms stand" with scenarios {
  with_server(() => {
    expect write(6002, [3]) is none
    expect input(1000, 4) == [-25, -100, -200, -300] and input(3002) == [0]

    expect write(5000, [1]) is none and input(2002) == [1000] and input(3002) == [3]
    expect input(7000, 5) == [2, 0, 2, 2, 1] and input(9000, 5) == [0, 1, 1, 0, 0]
    expect input(3) == [2] and input(10_006, 6) == [0, 0, 0, 0, 0, 0]
    for cause in [10_012, 20_006, 20_012] { expect input(cause, 6) == [0, 2, 5000, 0, 1, 1] }

    expect write(2001, [100]) is none and input(7000, 5) == [2, 1, 2, 2, 1] and input(3) == [1]
    expect write(2001, [600, 600]) is none and input(7000, 5) == [1, 1, 1, 1, 1] and input(3) == [0]
    for cause in [20_006, 20_012] { expect input(cause, 6) == [0, 2, 5000, 0, 1, 1] }
  })
}

test "a stopped exhaust raises an alarm for still air, which isn't a reversal" with scenarios {
  with_server(() => {
    expect write(5000, [1]) is none and write(7003, [1]) is none
    expect input(1003) == [-100] and input(7004) == [0] and input(9004) == [1]
    expect input(20_024, 6) == [0, 2, 7003, 0, 1, 1] and input(10_024, 6) == [0, 0, 0, 0, 0, 0]

    expect write(7003, [0]) is none and input(1003) == [-300] and input(9004) == [0]
    expect input(20_024, 6) == [0, 2, 7003, 0, 1, 1]
  })
}

test "only a failure may reverse still air, and the alarm keeps its first cause" with scenarios {
  with_server(() => {
    expect write(5000, [1]) is none and write(7003, [1]) is none and input(7004) == [0]
    expect_refused(1003, [-50], "at 1003: air would flow backward at the protected doorway 4")
    expect write(6003, [3]) is none and input(7004) == [2]
    expect input(10_024, 6) == [0, 3, 6003, 0, 3, 1] and input(20_024, 6) == [0, 2, 7003, 0, 1, 1]
  })
}

test "a door can be forced where it couldn't be opened, until the drill ends" with scenarios {
  with_server(() => {
    expect write(2001, [600, 600]) is none and write(5000, [1]) is none
    expect_refused(4002, [1], "prep door")
    expect write(8002, [1]) is none and holding(4002) == [0]
    expect input(7000, 5) == [1, 2, 1, 1, 1] and input(9001) == [1]
    for cause in [10_006, 20_006] { expect input(cause, 6) == [0, 3, 8002, 0, 1, 1] }

    expect write(5000, [0]) is none and input(7000, 5) == [1, 1, 1, 1, 1]
    expect input(1000, 4) == [-25, -100, -499, -300] and holding(8002) == [1]
  })
}

test "a setting that races with a failure is judged by which came first" with scenarios {
  with_server(() => {
    expect write(2001, [500, 500]) is none and write(6002, [1]) is none
    codes = simulate(
      only: [],
      () => tasks.map_index(2, i => write([5000, 2001][i], [[1, 0][i]], "client-{i}")),
    )
    expect codes == [none, 4] or codes == [none, none]
    expect holding(2001) + input(2002) == if codes[1] is none { [0, 498] } else { [500, 878] }
    expect input(3) == [0]
  })
}

fn expect_hoods(draws: [Int], alarms: [Int]) {
  expect input(5000, 3) == draws and input(6000, 3) == alarms
}

test "when half of the fan is lost, every hood in use keeps its minimum" with scenarios {
  with_server(() => {
    expect write(3000, [1, 1, 1]) is none and write(2000, [300, 450, 450]) is none
    expect_hoods([225, 405, 405], alarms: [0, 0, 0])
    expect write(5000, [1, 50]) is none
    expect_hoods([225, 305, 70], alarms: [0, 1, 1])
    expect write(5001, [75]) is none and input(2000, 4) == [75, 205, 118, 43]
    expect_hoods([160, 70, 70], alarms: [1, 1, 1])
    expect write(5000, [0]) is none
    expect_hoods([225, 405, 405], alarms: [0, 0, 0])
  })
}

test "with barely enough for the minimums, they're served in order" with scenarios {
  with_server(() => {
    expect write(3000, [1, 1, 1]) is none and write(2000, [300, 450, 450]) is none
    for (capacity, draws) in [
      (201, [61, 70, 70]),
      (200, [60, 70, 70]),
      (199, [60, 70, 69]),
      (100, [60, 40, 0]),
      (0, [0, 0, 0]),
    ] {
      expect write(0, [capacity]) is none
      expect_hoods(draws, alarms: [1, 1, 1])
    }
  })
}

test "idle hoods whose sashes were left up keep their minimums" with scenarios {
  with_server(() => {
    expect write(2000, [300, 450, 450]) is none and write(0, [900]) is none
    expect_hoods([225, 405, 270], alarms: [0, 0, 1])
    expect write(0, [600]) is none
    expect_hoods([225, 305, 70], alarms: [0, 1, 1])
  })
}

fn use_only_the_last_hood() {
  expect write(3002, [1]) is none and write(2000, [300, 450, 450]) is none
}

test "idle hoods share what the one in use leaves, minimums first" with scenarios {
  with_server(() => {
    use_only_the_last_hood()
    expect write(0, [600]) is none and input(2000, 4) == [75, 170, 453, 43]
    expect_hoods([125, 70, 405], alarms: [1, 1, 0])
  })
}

// This is rule 3 in NOTES.md.
test "an idle hood doesn't get its minimum at the cost of a hood in use" with scenarios {
  with_server(() => {
    use_only_the_last_hood()
    expect write(0, [535]) is none
    expect_hoods([60, 70, 405], alarms: [1, 1, 0])
    expect write(0, [534]) is none
    expect_hoods([60, 69, 405], alarms: [1, 1, 0])
    expect write(0, [405]) is none
    expect_hoods([0, 0, 405], alarms: [1, 1, 0])
    expect write(5000, [1, 20]) is none
    expect_hoods([0, 0, 324], alarms: [1, 1, 1])
  })
}

test "a write is judged by the shares that the two rounds give" with scenarios {
  with_server(() => {
    expect write(3000, [1, 1, 1]) is none and write(0, [450]) is none
    expect write(2000, [600]) is none
    expect_hoods([310, 70, 70], alarms: [1, 0, 0])
    expect input(1001) == [-209] and input(7000, 5) == [1, 1, 1, 2, 1]
    expect_refused(0, [600], `backward at the protected doorway 4, "store door"`)
  })
}

test "a closed hood in use keeps its flow" with scenarios {
  with_server(() => {
    expect write(3000, [1, 1, 1]) is none and write(2001, [450]) is none
    expect write(0, [535]) is none
    expect_hoods([60, 405, 70], alarms: [0, 0, 0])
    expect write(0, [534]) is none
    expect_hoods([60, 404, 70], alarms: [0, 1, 0])
  })
}
