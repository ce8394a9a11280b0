// Which writes are events, and which event a reversal names.
import server/scenarios
import ../main { with_server }
import ./client { drill_registers, every_reading, hatch_cause, input, write }

test "a write that changes nothing isn't an event" with scenarios {
  with_server(() => {
    expect write(2000, [0, 0, 0]) is none and input(10, 6) == [0, 0, 0, 0, 0, 0]
  })
}

test "preparing a failure is an event, and changes no reading" with scenarios {
  with_server(() => {
    before = every_reading()
    expect drill_registers() == List.filled(15, 0)
    expect write(5001, [100]) is none and write(7001, [1]) is none and write(8004, [1]) is none
    expect write(6000, [0, 1, 2, 3]) is none and input(10, 6) == [0, 4, 6001, 0, 1, 3]
    expect drill_registers() == [0, 100, 0, 1, 2, 3, 0, 1, 0, 0, 0, 0, 0, 0, 1]
    expect every_reading() == before
  })
}

test "a setting that a failure hides is still an event" with scenarios {
  with_server(() => {
    expect write(5000, [1]) is none and write(8000, [1]) is none
    expect write(4000, [1]) is none and write(4000, [0]) is none
    expect input(10, 6) == [0, 4, 4000, 1, 0, 1] and input(8000, 5) == [126, 52, 74, 13, 37]
    expect write(8000, [0]) is none and input(8000, 5) == [39, 45, 69, 13, 37]
  })
}

test "a reversal names the event that started it, until another one starts" with scenarios {
  with_server(() => {
    expect write(2000, [300]) is none and hatch_cause() == [0, 0, 0, 0, 0, 0]
    expect write(2000, [440]) is none and input(7003) == [2]
    expect hatch_cause() == [0, 2, 2000, 300, 440, 1]

    // Neither making it worse nor ending it changes its cause.
    expect write(2000, [445]) is none and input(7003) == [2]
    expect write(2000, [0]) is none and input(7003) == [1]
    expect hatch_cause() == [0, 2, 2000, 300, 440, 1] and input(10, 6) == [0, 4, 2000, 445, 0, 1]

    expect write(1000, [-25, -150, -120, -300]) is none and input(7003) == [2]
    expect hatch_cause() == [0, 5, 1001, -100, -150, 2]
  })
}

test "a reversal names the whole write by its first register" with scenarios {
  with_server(() => {
    // The corridor's setpoint, at 1000, has no part in reversing the hatch.
    expect write(1000, [-30, -150, -120]) is none and input(7003) == [2]
    expect hatch_cause() == [0, 1, 1000, -25, -30, 3]
  })
}
