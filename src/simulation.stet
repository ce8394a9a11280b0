// The state of the simulated suite. Every change goes through `Simulation.apply`.
import ./controls { Controls }
import ./drill { Drill, Failures, no_failures }
import ./events { Change, History }
import ./exhaust
import ./judge
import ./readings { Direction, Readings, raises_containment_alarm }
import ./suite { LitersPerSecond, Suite }

pub type Simulation {
  pub readonly suite: Frozen<Suite>,
  pub readonly controls: Controls,
  pub readonly failures: Failures,
  pub readonly readings: Readings,
  pub readonly history: History,
}
  claim @controls.fits(@suite)
  claim @readings.rooms.size == @suite.rooms.size
    and @readings.doorways.size == @suite.doorways.size
  claim readings.measure(@suite, @controls.settings, @failures, @readings.hoods) == @readings
  claim readings.show_failures(@readings.rooms, @failures)
  claim if @controls.drill.is_on {
    @failures.follow(@controls.drill, @suite)
  } else {
    @failures == no_failures(@suite) and judge.is_contained(@suite.doorways, @readings.doorways)
  }
  claim judge.is_safe(@suite, @controls.settings)
  claim exhaust.follows_controls(@readings.hoods, @suite.hoods, @controls.settings.hoods)
  claim exhaust.serves_in_use_first(@readings.hoods)
  claim exhaust.serves_minimums_first(@readings.hoods)
  claim exhaust.serves_in_order(@readings.hoods)
  claim exhaust.uses_capacity_well(
    @readings.hoods,
    @failures.remaining(@controls.settings.exhaust_capacity),
  )
  claim exhaust.keeps_minimums(
    @readings.hoods,
    @failures.remaining(@controls.settings.exhaust_capacity),
  )
  claim @history.fits(@suite.doorways)
  claim @history.explains(@suite.doorways, @readings.doorways)

// README.md's rule for which changes are accepted.
pub spec fn Simulation.allows(self, wanted: Controls) -> Bool {
  if not wanted.drill.is_on { return judge.is_safe(@suite, wanted.settings) }

  steady = judge.predict(@suite, wanted.settings, @failures_under(wanted.drill)) else return false
  wanted.settings == @controls.settings
    or (judge.is_no_worse(@suite.doorways, @directions(), steady.doorways)
      and judge.is_safe(@suite, wanted.settings))
}

pub fn Simulation.new(take suite: Suite) -> Simulation {
  claim succeeds == judge.is_safe(suite, Controls.initial(suite).settings)
  claim if succeeds {
    result.suite == suite and result.controls == Controls.initial(suite)
  }

  claim if succeeds { result.history.latest_event is none }
  claim if succeeds {
    every cause in result.history.reversal_causes + result.history.containment_alarm_causes {
      cause is none
    }
  }

  controls = Controls.initial(suite)
  steady = judge.settle_without_drill(suite, controls.settings)
  Simulation {
    controls,
    failures: no_failures(suite),
    readings: steady,
    history: History(suite.doorways.size),
    suite: Frozen.of(suite),
  }
}

pub fn Simulation.apply(edit self, take controls: Controls, change: Change) {
  proved require controls.fits(@suite)
  claim succeeds == (old self).allows(controls)
  claim if succeeds { @controls == controls and @suite == old @suite }
  claim if fails { identical(self, old self) }
  claim if succeeds {
    @history.latest_event is some(event)
      and event.change == change
      and event.number == (old @history).event_count() + 1
  }

  // This event is named by the doorways that it reversed, and the others keep the cause they had.
  claim if succeeds {
    every i, cause in @history.reversal_causes {
      if @readings.doorways[i].direction == :reversed
          and (old @readings).doorways[i].direction != :reversed {
        cause == @history.latest_event
      } else {
        cause == (old @history).reversal_causes[i]
      }
    }
  }

  // So it is with the containment alarms that it raised.
  claim if succeeds {
    every i, cause in @history.containment_alarm_causes {
      if @has_containment_alarm(i) and not (old self).has_containment_alarm(i) {
        cause == @history.latest_event
      } else {
        cause == (old @history).containment_alarm_causes[i]
      }
    }
  }

  // A stuck valve's supply stays exactly as it was, whether or not this event made it stick.
  claim if succeeds and controls.drill.is_on {
    every i, room in @readings.rooms {
      if controls.drill.valves[i] == :stuck {
        identical(room.supply, (old @readings).rooms[i].supply)
      }
    }
  }

  // No setting makes a protected doorway's direction worse.
  claim if controls.settings != old @controls.settings {
    judge.is_no_worse(@suite.doorways, (old self).directions(), @readings.doorways)
  }

  failures = @failures_under(controls.drill)
  steady = if not controls.drill.is_on {
    judge.settle_without_drill(@suite, controls.settings)
  } else if controls.settings == @controls.settings {
    judge.settle(@suite, controls.settings, failures)
  } else {
    // A write that changes a setting is judged as one, even if it changes the drill too.
    judge.settle_setting_in_drill(@suite, controls.settings, failures, @directions())
  }

  history = @history.with_event(change, @suite.doorways, @readings.doorways, steady.doorways)
  self = Simulation { suite: @suite, controls, failures, readings: steady, history }
}

pub fn Simulation.available_capacity(self) -> LitersPerSecond {
  @failures.remaining(@controls.settings.exhaust_capacity)
}

pub fn Simulation.has_containment_alarm(self, doorway: Int) -> Bool {
  raises_containment_alarm(@suite.doorways[doorway], @readings.doorways[doorway])
}

pub fn Simulation.containment_alarm_count(self) -> Int {
  var count = 0
  for doorway in 0..@readings.doorways.size {
    if @has_containment_alarm(doorway) { count += 1 }
  }

  count
}

fn Simulation.failures_under(self, next: Drill) -> Failures {
  next.failures(@suite, @readings.rooms.map(room => room.supply))
}

fn Simulation.directions(self) -> List<Direction> {
  @readings.doorways.map(shown => shown.direction)
}
