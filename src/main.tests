// Starting and stopping the server. These tests, and those of each other subject in scenes/, run
// the real main on a simulated network and clock.
import server/scenarios { checkpoint, send_sigterm }
import ./fixtures { example }
import ./scenes/client { ask, every_register, holding, input, pdu_of, write }

const arguments: [Str] = ["--listen", "127.0.0.1:8090", "--suite", "suite.json"]

pub fn with_server(described: [u8] = example, scene: fn()) {
  scenarios.run(main, settings: arguments, files: [("suite.json", described)], scene)
}

fn expect_no_start(described: [u8], message: Str, environment: Str = "") {
  scenarios.run(main, autostart: false, files: [("suite.json", described)], () => {
    result = scenarios.run_command("{environment} {arguments.join(" ")}")
    expect result.exit_code == 2 and result.stderr.contains(message)
  })
}

test "a suite may be empty" with scenarios {
  with_server(`{ "exhaust_capacity_lps": 999, "rooms": [], "doorways": [], "hoods": [] }`, () => {
    expect input(0, 5) == [0, 0, 0, 0, 999]
    expect ask(pdu_of(4, [1000, 1])) == [0x84, 2] and write(6000, [1]) == 2
    expect write(5000, [1, 50]) is none and input(4) == [499]
  })
}

test "a mistake in the description stops the server from starting" with scenarios {
  expect_no_start(example.replace(`"room": "prep"`, `"room": "attic"`), "no room named attic")
}

test "a misspelled field can't leave a doorway unprotected" with scenarios {
  expect_no_start(example.replace("protected", "protectd"), "protectd")
}

test "a misspelled field is a mistake, even where Stet's programs are told only to warn"
    with scenarios {
  misspelled = example.replace("protected", "protectd")
  expect_no_start(misspelled, "protectd", environment: "STET_UNKNOWN_KEYS=warn")
}

test "a suite can't start with a protected doorway reversed" with scenarios {
  expect_no_start(example.replace(`"setpoint_pa": -30`, `"setpoint_pa": -9`), "store door")
}

test "a suite can't start with a reading off its scale" with scenarios {
  overdrawn = example.replace(`"general_exhaust_lps": 80`, `"general_exhaust_lps": 1000`)
  expect_no_start(overdrawn, "too large for its register")
}

test "a description file that doesn't exist is named" with scenarios {
  scenarios.run(main, autostart: false, () => {
    result = scenarios.run_command(arguments.join(" "))
    expect result.exit_code == 2 and result.stderr.contains("suite.json")
  })
}

test "a second server can't start on a port that is in use" with scenarios {
  with_server(() => {
    expect scenarios.run_command(arguments.join(" ")).exit_code == 1
    expect holding(0) == [1200]
  })
}

test "a restart forgets every setting, failure and event" with scenarios {
  with_server(() => {
    at_first = every_register()
    expect write(3000, [1]) is none and write(2000, [440]) is none and input(7003) == [2]
    expect write(7003, [1]) is none and write(5000, [1]) is none and input(3) == [1]
    scenarios.close("a")
    send_sigterm()
    scenarios.start([])
    expect every_register() == at_first
  })
}

test "a shutdown doesn't wait for an idle client" with scenarios {
  with_server(() => {
    expect holding(0) == [1200]
    since = checkpoint()
    send_sigterm()
    expect since.exit_codes() == [0]
    expect checkpoint().at - since.at < 1000
  })
}
