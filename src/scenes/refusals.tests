// Which settings are refused with the drill off, and what the log says of a refusal.
import tasks
import server/scenarios { checkpoint }
import ../fixtures { example }
import ../main { with_server }
import ./client { expect_refused, holding, input, write }

test "a setpoint that would reverse or stop a protected flow changes no register" with scenarios {
  with_server(() => {
    expect_refused(1001, [-24], `backward at the protected doorway 1, "prep door"`)
    expect_refused(1001, [-25], `still at the protected doorway 1, "prep door"`)
    expect_refused(
      1000,
      [-30, -110, -210, -100],
      `backward at the protected doorway 4, "store door"`,
    )
    expect write(1001, [-26]) is none
  })
}

test "a sash, a hood's use and the capacity can each be refused" with scenarios {
  with_server(() => {
    expect_refused(2000, [600], "store door")
    expect write(3001, [1]) is none and write(2000, [0, 600, 600]) is none
    expect write(2000, [600]) == 4

    // With the other hoods taking most of the exhaust, the prep hood's sash may go right up.
    expect write(3002, [1]) is none and write(2000, [600]) is none
    expect_refused(3000, [1], "store door")
    expect_refused(0, [2000], "store door")
  })
}

test "a door that would reverse the flow at another is refused" with scenarios {
  with_server(() => {
    expect write(1002, [-1500, -120]) is none and write(2000, [300]) is none
    expect_refused(4003, [1], "store door")
  })
}

test "a write of several registers is judged by where it ends up" with scenarios {
  with_server(() => {
    expect write(1003, [-80]) == 4
    expect write(1001, [-50, -200, -80]) is none and input(1001, 3) == [-50, -200, -80]
    expect write(1001, [-100]) == 4
    expect write(1001, [-100, -200, -300]) is none
  })
}

test "a setpoint is judged by the airflow that it gives, even if it can't be reached"
    with scenarios {
  with_server(() => {
    expect write(1000, [-110]) is none
    expect input(3000) == [2] and input(1000)[0] > -100 and input(7001) == [1]
  })
}

test "a setting whose pressure no register could hold is refused" with scenarios {
  tight = example.replace(`"gap_cm2": 200`, `"gap_cm2": 1`)
  with_server(tight, () => {
    since = checkpoint()
    expect write(1001, [-32_767, -32_768, -32_768]) is none
    expect write(2000, [600]) == 4 and holding(2000) == [0]
    expect since.was_logged("too large for its register")
  })
}

test "of two settings that are only safe apart, one is refused" with scenarios {
  with_server(() => {
    codes = simulate(
      only: [],
      () => tasks.map_index(2, i => write([1001, 1003][i], [[-250, -200][i]], "client-{i}")),
    )
    expect codes == [none, 4] or codes == [4, none]
    expect holding(1001, 3)
      == if codes[0] is none { [-250, -200, -300] } else { [-100, -200, -200] }
    expect input(7004) == [1]
  })
}

test "when several doorways are at fault, the log names the first" with scenarios {
  with_server(() => {
    expect_refused(1001, [100, 100, 150], `backward at the protected doorway 1, "prep door"`)
    expect_refused(1002, [100, -50], `backward at the protected doorway 2, "synthesis door"`)
  })
}

test "a refusal tells apart doorways that share a name" with scenarios {
  alike = example.replace("prep door", "door").replace("store door", "door")
  with_server(alike, () => {
    expect_refused(1001, [-24], `doorway 1, door`)
    expect_refused(2000, [600], `doorway 4, door`)
  })
}

test "a refusal at a doorway with a very long name is answered and logged" with scenarios {
  long_named = example.replace("store door", "x".repeat(5_000_000))
  with_server(long_named, () => {
    expect_refused(2000, [600], "air would flow backward at the protected doorway 4")
    expect_refused(1003, [-100], "air would stand still at the protected doorway 4")
    expect write(5000, [1, 100]) is none
    expect_refused(2000, [600], "only with the drill off")
    expect input(10, 6) == [0, 1, 5000, 0, 1, 2]
  })
}

test "the log shows a name's first 1,000 bytes, and marks one that has more" with scenarios {
  shown = "x".repeat(1_000)
  (rest, mark) = each(("", ""), ("x", "..."), ("😀".repeat(100), "..."))
  long_named = example.replace("store door", shown + rest)
  with_server(long_named, () => { expect_refused(2000, [600], "doorway 4, \"{shown}{mark}\"") })
}
