// What failures do, the containment alarms that they raise, and how a write is judged in a drill.
import tasks
import server/scenarios
import ../main { with_server }
import ./client { expect_refused, hatch_cause, holding, input, write }

test "a valve fails open, and the software recovers while the alarms stand" with scenarios {
  with_server(() => {
    expect write(6002, [3]) is none
    expect input(1000, 4) == [-25, -100, -200, -300] and input(3002) == [0]

    expect write(5000, [1]) is none and input(2002) == [1000] and input(3002) == [3]
    expect input(7000, 5) == [2, 0, 2, 2, 1] and input(9000, 5) == [0, 1, 1, 0, 0]
    expect input(3) == [2] and input(10_006, 6) == [0, 0, 0, 0, 0, 0]
    for cause in [10_012, 20_006, 20_012] { expect input(cause, 6) == [0, 2, 5000, 0, 1, 1] }

    expect write(2001, [100]) is none and input(7000, 5) == [2, 1, 2, 2, 1] and input(3) == [1]
    expect write(2001, [600, 600]) is none and input(7000, 5) == [1, 1, 1, 1, 1] and input(3) == [0]
    for cause in [20_006, 20_012] { expect input(cause, 6) == [0, 2, 5000, 0, 1, 1] }
  })
}

test "a stopped exhaust raises an alarm for still air, which isn't a reversal" with scenarios {
  with_server(() => {
    expect write(5000, [1]) is none and write(7003, [1]) is none
    expect input(1003) == [-100] and input(7004) == [0] and input(9004) == [1]
    expect input(20_024, 6) == [0, 2, 7003, 0, 1, 1] and input(10_024, 6) == [0, 0, 0, 0, 0, 0]

    expect write(7003, [0]) is none and input(1003) == [-300] and input(9004) == [0]
    expect input(20_024, 6) == [0, 2, 7003, 0, 1, 1]
  })
}

test "only a failure may reverse still air, and the alarm keeps its first cause" with scenarios {
  with_server(() => {
    expect write(5000, [1]) is none and write(7003, [1]) is none and input(7004) == [0]
    expect_refused(1003, [-50], "at 1003: air would flow backward at the protected doorway 4")
    expect write(6003, [3]) is none and input(7004) == [2]
    expect input(10_024, 6) == [0, 3, 6003, 0, 3, 1] and input(20_024, 6) == [0, 2, 7003, 0, 1, 1]
  })
}

test "a containment alarm that is raised again names the newer event" with scenarios {
  with_server(() => {
    expect write(5000, [1]) is none and write(7003, [1]) is none and write(7003, [0]) is none
    expect input(9004) == [0] and input(20_024, 6) == [0, 2, 7003, 0, 1, 1]
    expect write(7003, [1]) is none
    expect input(9004) == [1] and input(20_024, 6) == [0, 4, 7003, 0, 1, 1]
  })
}

test "a door can be forced where it couldn't be opened, until the drill ends" with scenarios {
  with_server(() => {
    expect write(2001, [600, 600]) is none and write(5000, [1]) is none
    expect_refused(4002, [1], "prep door")
    expect write(8002, [1]) is none and holding(4002) == [0]
    expect input(7000, 5) == [1, 2, 1, 1, 1] and input(9001) == [1]
    for cause in [10_006, 20_006] { expect input(cause, 6) == [0, 3, 8002, 0, 1, 1] }

    expect write(5000, [0]) is none and input(7000, 5) == [1, 1, 1, 1, 1]
    expect input(1000, 4) == [-25, -100, -499, -300] and holding(8002) == [1]
  })
}

test "a failure has to be valid, and to keep the readings on scale" with scenarios {
  with_server(() => {
    expect write(2001, [600, 600]) is none and write(5000, [1]) is none
    expect_refused(6002, [2], "too large for its register")
    expect write(5001, [101]) == 3 and write(6000, [4]) == 3 and write(5001, [101, 0]) == 2
    expect input(10, 2) == [0, 2]

    // That failure can still be prepared, but then the drill can't start.
    expect write(5000, [0]) is none and write(6002, [2]) is none
    expect_refused(5000, [1], "too large for its register")

    // With the fan lost too it's on scale. The fan then can't come back alone, but the drill can
    // end.
    expect write(5000, [1, 100]) is none
    expect_refused(5001, [0], "too large for its register")
    expect write(5000, [0, 0]) is none
  })
}

test "a setting that is safe only because of a failure is refused" with scenarios {
  with_server(() => {
    expect write(5000, [1, 100]) is none and input(7000, 5) == [1, 1, 1, 2, 1]
    expect input(3) == [0] and input(9003) == [0] and hatch_cause() == [0, 1, 5000, 0, 1, 2]
    expect_refused(
      2000,
      [600],
      `only with the drill off, air would flow backward at the protected doorway 4, "store door"`,
    )
  })
}

test "a setting that is unsafe either way isn't blamed on the drill being off" with scenarios {
  with_server(() => {
    expect write(5000, [1, 10]) is none
    expect_refused(2000, [600], "at 2000: air would flow backward at the protected doorway 4")
  })
}

test "a setting that races with a failure is judged by which came first" with scenarios {
  with_server(() => {
    expect write(2001, [500, 500]) is none and write(6002, [1]) is none
    codes = simulate(
      only: [],
      () => tasks.map_index(2, i => write([5000, 2001][i], [[1, 0][i]], "client-{i}")),
    )
    expect codes == [none, 4] or codes == [none, none]
    expect holding(2001) + input(2002) == if codes[1] is none { [0, 498] } else { [500, 878] }
    expect input(3) == [0]
  })
}
