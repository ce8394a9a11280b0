// How the hoods share a fan that can't give them all enough, which is rules 3 and 4 in NOTES.md.
import server/scenarios
import ../main { with_server }
import ./client { expect_refused, holding, input, write }

fn expect_hoods(draws: [Int], alarms: [Int]) {
  expect input(5000, 3) == draws and input(6000, 3) == alarms
}

fn use_only_the_last_hood() {
  expect write(3002, [1]) is none and write(2000, [300, 450, 450]) is none
}

test "when capacity runs short, idle hoods are starved first and raise their alarms"
    with scenarios {
  with_server(() => {
    expect input(0, 3) == [4, 3, 5]
    expect input(5000, 3) == [60, 70, 70] and input(6000, 3) == [0, 0, 0]

    expect write(3000, [1, 0, 1]) is none and write(2000, [300, 600, 600]) is none
    expect input(4000, 3) == [225, 540, 540]
    expect input(5000, 3) == [225, 435, 540] and input(6000, 3) == [0, 1, 0]

    expect write(0, [764]) is none
    expect input(5000, 3) == [225, 0, 539] and input(6000, 3) == [0, 1, 1]

    expect write(0, [1305]) is none and input(6000, 3) == [0, 0, 0]
  })
}

test "with barely enough for the minimums, they're served in order" with scenarios {
  with_server(() => {
    expect write(3000, [1, 1, 1]) is none and write(2000, [300, 450, 450]) is none
    for (capacity, draws) in [
      (201, [61, 70, 70]),
      (200, [60, 70, 70]),
      (199, [60, 70, 69]),
      (100, [60, 40, 0]),
      (0, [0, 0, 0]),
    ] {
      expect write(0, [capacity]) is none
      expect_hoods(draws, alarms: [1, 1, 1])
    }
  })
}

test "a closed hood in use keeps its flow" with scenarios {
  with_server(() => {
    expect write(3000, [1, 1, 1]) is none and write(2001, [450]) is none
    expect write(0, [535]) is none
    expect_hoods([60, 405, 70], alarms: [0, 0, 0])
    expect write(0, [534]) is none
    expect_hoods([60, 404, 70], alarms: [0, 1, 0])
  })
}

test "idle hoods whose sashes were left up keep their minimums" with scenarios {
  with_server(() => {
    expect write(2000, [300, 450, 450]) is none and write(0, [900]) is none
    expect_hoods([225, 405, 270], alarms: [0, 0, 1])
    expect write(0, [600]) is none
    expect_hoods([225, 305, 70], alarms: [0, 1, 1])
  })
}

test "idle hoods share what the one in use leaves, minimums first" with scenarios {
  with_server(() => {
    use_only_the_last_hood()
    expect write(0, [600]) is none and input(2000, 4) == [75, 170, 453, 43]
    expect_hoods([125, 70, 405], alarms: [1, 1, 0])
  })
}

test "an idle hood doesn't get its minimum at the cost of a hood in use" with scenarios {
  with_server(() => {
    use_only_the_last_hood()
    expect write(0, [535]) is none
    expect_hoods([60, 70, 405], alarms: [1, 1, 0])
    expect write(0, [534]) is none
    expect_hoods([60, 69, 405], alarms: [1, 1, 0])
    expect write(0, [405]) is none
    expect_hoods([0, 0, 405], alarms: [1, 1, 0])
    expect write(5000, [1, 20]) is none
    expect_hoods([0, 0, 324], alarms: [1, 1, 1])
  })
}

test "the hoods share what is left of the fan, rounded down" with scenarios {
  with_server(() => {
    expect write(3001, [1, 1]) is none and write(2001, [500, 500]) is none
    expect write(5000, [1, 50]) is none and input(4) == [600] and holding(0) == [1200]
    expect input(5000, 3) == [0, 450, 150] and input(6000, 3) == [1, 0, 1]
    expect write(0, [1199]) is none and input(4) == [599] and input(5000, 3) == [0, 450, 149]
  })
}

test "when half of the fan is lost, every hood in use keeps its minimum" with scenarios {
  with_server(() => {
    expect write(3000, [1, 1, 1]) is none and write(2000, [300, 450, 450]) is none
    expect_hoods([225, 405, 405], alarms: [0, 0, 0])
    expect write(5000, [1, 50]) is none
    expect_hoods([225, 305, 70], alarms: [0, 1, 1])
    expect write(5001, [75]) is none and input(2000, 4) == [75, 205, 118, 43]
    expect_hoods([160, 70, 70], alarms: [1, 1, 1])
    expect write(5000, [0]) is none
    expect_hoods([225, 405, 405], alarms: [0, 0, 0])
  })
}

test "a write is judged by the shares that the two rounds give" with scenarios {
  with_server(() => {
    expect write(3000, [1, 1, 1]) is none and write(0, [450]) is none
    expect write(2000, [600]) is none
    expect_hoods([310, 70, 70], alarms: [1, 0, 0])
    expect input(1001) == [-209] and input(7000, 5) == [1, 1, 1, 2, 1]
    expect_refused(0, [600], `backward at the protected doorway 4, "store door"`)
  })
}
