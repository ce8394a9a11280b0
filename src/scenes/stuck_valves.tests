// Where a valve sticks, and that sticking moves no air, which is rule 9 in NOTES.md.
import server/scenarios
import ../fixtures { example }
import ../main { with_server }
import ./client { expect_refused, hatch_cause, input, write }

test "a stuck valve keeps its supply until it's freed" with scenarios {
  with_server(() => {
    expect write(2001, [500, 500]) is none and write(5000, [1]) is none and write(6002, [1]) is none
    expect input(2002) == [878] and input(3002) == [3] and input(1002) == [-200]
    expect_refused(2001, [0], "at 2001: air would flow backward")
    expect write(2001, [480]) is none and input(2002) == [878] and input(1002) == [-140]
    expect write(6002, [1]) is none and input(10, 2) == [0, 4]
    expect write(2001, [500]) is none and input(1002) == [-200]
    expect write(6002, [0]) is none
    expect input(2002) == [878] and input(3002) == [0] and input(1002) == [-200]

    // Once it's freed, it follows the sash again.
    expect write(2001, [480]) is none
    expect input(2002) == [860] and input(3002) == [0] and input(1002) == [-200]
  })
}

test "a valve sticks where it was before the drill started, and anew in each drill" with scenarios {
  with_server(() => {
    expect write(6001, [1]) is none and write(2000, [300]) is none and input(2001) == [270]
    expect write(5000, [1, 100]) is none and input(2001) == [270]
    expect write(2000, [0]) is none and input(2001) == [270]
    expect write(5000, [0]) is none and input(2001) == [105] and input(3001) == [0]
    expect write(5000, [1]) is none and input(2001) == [105] and input(3001) == [3]
  })
}

test "a valve can stick shut, below its minimum, or wide open" with scenarios {
  with_server(() => {
    expect write(5000, [1]) is none and write(6001, [2]) is none and input(2001) == [0]
    expect write(6001, [1]) is none and input(2001) == [0]
    expect write(6001, [3]) is none and write(6001, [1]) is none and input(2001) == [300]
  })
}

test "every valve can stick at once, and no air moves" with scenarios {
  with_server(() => {
    expect write(6000, [1, 1, 1, 1]) is none and write(5000, [1]) is none
    expect input(1000, 4) == [-25, -100, -200, -300] and input(2000, 4) == [75, 105, 118, 43]
    expect input(3000, 4) == [3, 3, 3, 3] and input(8000, 5) == [39, 45, 69, 13, 37]
  })
}

test "a valve that sticks doesn't reverse a doorway that has little flow" with scenarios {
  with_server(() => {
    expect write(2000, [403]) is none and write(5000, [1]) is none and write(6002, [1]) is none
    expect input(7000, 5) == [1, 1, 1, 1, 1] and input(2002) == [131]
    expect hatch_cause() == [0, 0, 0, 0, 0, 0]
  })
}

test "a tight room keeps its pressure when its valve sticks, in each drill" with scenarios {
  tight_store = example
    .replace(`"gap_cm2": 100,`, `"gap_cm2": 2,`)
    .replace(`"max_supply_lps": 100,`, `"max_supply_lps": 200,`)
  with_server(tight_store, () => {
    expect write(1003, [-150]) is none and write(6003, [1]) is none and write(5000, [1]) is none
    expect input(1003) == [-150] and input(2003) == [80] and input(3003) == [3]
    expect input(7004) == [1] and input(9004) == [0] and input(3) == [0]
    expect input(20_024, 6) == [0, 0, 0, 0, 0, 0]

    expect write(1003, [-200]) is none and input(1003) == [-150] and input(2003) == [80]
    expect write(5000, [0]) is none
    expect input(1003) == [-200] and input(2003) == [79] and input(3003) == [0]
    expect write(5000, [1]) is none
    expect input(1003) == [-200] and input(2003) == [79] and input(3003) == [3]
  })
}
