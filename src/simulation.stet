// The state of the simulated suite. Every change goes through `Simulation.apply`.
import ./controls { Controls, Settings }
import ./drill { Drill, Failures, no_failures }
import ./events { Change, History }
import ./exhaust
import ./readings { Direction, DoorwayReading, Readings, raises_containment_alarm }
import ./suite { Doorway, LitersPerSecond, Name, Suite }

pub type Simulation {
  pub readonly suite: Frozen<Suite>,
  pub readonly controls: Controls,
  pub readonly failures: Failures,
  pub readonly readings: Readings,
  pub readonly history: History,
}
  claim @controls.fits(@suite)
  claim @readings.rooms.size == @suite.rooms.size
    and @readings.doorways.size == @suite.doorways.size
  claim readings.measure(@suite, @controls.settings, @failures, @readings.hoods) == @readings
  claim readings.show_failures(@readings.rooms, @failures)
  claim if @controls.drill.is_on {
    @failures.follow(@controls.drill, @suite)
  } else {
    @failures == no_failures(@suite) and is_contained(@suite.doorways, @readings.doorways)
  }
  claim is_safe(@suite, @controls.settings)
  claim exhaust.follows_controls(@readings.hoods, @suite.hoods, @controls.settings.hoods)
  claim exhaust.serves_in_use_first(@readings.hoods)
  claim exhaust.serves_minimums_first(@readings.hoods)
  claim exhaust.serves_in_order(@readings.hoods)
  claim exhaust.uses_capacity_well(
    @readings.hoods,
    @failures.remaining(@controls.settings.exhaust_capacity),
  )
  claim exhaust.keeps_minimums(
    @readings.hoods,
    @failures.remaining(@controls.settings.exhaust_capacity),
  )
  claim @history.fits(@suite.doorways)
  claim @history.explains(@suite.doorways, @readings.doorways)

// Air flows from the clean side to the dirty side of every protected doorway.
spec fn is_contained(doorways: [Doorway], shown: [DoorwayReading]) -> Bool {
  shown.size == doorways.size and every i, doorway in doorways {
    if doorway.is_protected { shown[i].direction == :clean_to_dirty }
  }
}

// Clean to dirty is best, then still, then reversed.
spec fn is_no_worse(doorways: [Doorway], before: [Direction], after: [DoorwayReading]) -> Bool {
  before.size == doorways.size and after.size == doorways.size and every i, doorway in doorways {
    if doorway.is_protected {
      match before[i] {
        :clean_to_dirty => after[i].direction == :clean_to_dirty
        :still => after[i].direction != :reversed
        :reversed => true
      }
    }
  }
}

// With no failure acting, the steady state under these settings fits the registers, and keeps every
// protected flow going.
pub spec fn is_safe(suite: Suite, settings: Settings) -> Bool {
  predict(suite, settings, no_failures(suite)) is some(steady)
    and is_contained(suite.doorways, steady.doorways)
}

// README.md's rule for which changes are accepted.
pub spec fn Simulation.allows(self, wanted: Controls) -> Bool {
  if not wanted.drill.is_on { return is_safe(@suite, wanted.settings) }

  steady = predict(@suite, wanted.settings, @failures_under(wanted.drill)) else return false
  wanted.settings == @controls.settings
    or (is_no_worse(@suite.doorways, @directions(), steady.doorways)
      and is_safe(@suite, wanted.settings))
}

// Only the claims call this. It runs the solver, so they take its answers as right.
fn predict(suite: Suite, settings: Settings, failures: Failures) -> Readings? {
  hoods = exhaust.share(failures.remaining(settings.exhaust_capacity), suite.hoods, settings.hoods)
  readings.measure(suite, settings, failures, hoods)
}

pub type Refusal =
  | reverses(doorway: Size, name: Name)
  | stops(doorway: Size, name: Name)
  | off_scale
  | only_with_drill_off(Refusal)

pub Refusal is Shown {
  fn text(self) -> LogLine {
    match self {
      :reverses(doorway, name) =>
        "air would flow backward at the protected doorway {doorway}, {name}"
      :stops(doorway, name) => "air would stand still at the protected doorway {doorway}, {name}"
      :off_scale => "a pressure or a flow would be too large for its register"
      :only_with_drill_off(reason) => "only with the drill off, {reason}"
    }
  }
}

pub fn Simulation.new(take suite: Suite) -> Simulation {
  claim succeeds == is_safe(suite, Controls.initial(suite).settings)
  claim if succeeds {
    result.suite == suite and result.controls == Controls.initial(suite)
  }

  claim if succeeds { result.history.latest_event is none }
  claim if succeeds {
    every cause in result.history.reversal_causes + result.history.containment_alarm_causes {
      cause is none
    }
  }

  controls = Controls.initial(suite)
  steady = settle_without_drill(suite, controls.settings)
  Simulation {
    controls,
    failures: no_failures(suite),
    readings: steady,
    history: History(suite.doorways.size),
    suite: Frozen.of(suite),
  }
}

pub fn Simulation.apply(edit self, take controls: Controls, change: Change) {
  proved require controls.fits(@suite)
  claim succeeds == (old self).allows(controls)
  claim if succeeds { @controls == controls and @suite == old @suite }
  claim if fails { identical(self, old self) }
  claim if succeeds {
    @history.latest_event is some(event)
      and event.change == change
      and event.number == (old @history).event_count() + 1
  }

  // This event is named by the doorways that it reversed, and the others keep the cause they had.
  claim if succeeds {
    every i, cause in @history.reversal_causes {
      if @readings.doorways[i].direction == :reversed
          and (old @readings).doorways[i].direction != :reversed {
        cause == @history.latest_event
      } else {
        cause == (old @history).reversal_causes[i]
      }
    }
  }

  // So it is with the containment alarms that it raised.
  claim if succeeds {
    every i, cause in @history.containment_alarm_causes {
      if @has_containment_alarm(i) and not (old self).has_containment_alarm(i) {
        cause == @history.latest_event
      } else {
        cause == (old @history).containment_alarm_causes[i]
      }
    }
  }

  // A stuck valve's supply stays exactly as it was, whether or not this event made it stick.
  claim if succeeds and controls.drill.is_on {
    every i, room in @readings.rooms {
      if controls.drill.valves[i] == :stuck {
        identical(room.supply, (old @readings).rooms[i].supply)
      }
    }
  }

  claim if controls.settings != old @controls.settings {
    is_no_worse(@suite.doorways, (old self).directions(), @readings.doorways)
  }

  failures = @failures_under(controls.drill)
  steady = if not controls.drill.is_on {
    settle_without_drill(@suite, controls.settings)
  } else if controls.settings == @controls.settings {
    settle(@suite, controls.settings, failures)
  } else {
    // A write that changes a setting is judged as one, even if it changes the drill too.
    settle_setting_in_drill(@suite, controls.settings, failures, @directions())
  }

  history = @history.with_event(change, @suite.doorways, @readings.doorways, steady.doorways)
  self = Simulation { suite: @suite, controls, failures, readings: steady, history }
}

pub fn Simulation.available_capacity(self) -> LitersPerSecond {
  @failures.remaining(@controls.settings.exhaust_capacity)
}

pub fn Simulation.has_containment_alarm(self, doorway: Int) -> Bool {
  raises_containment_alarm(@suite.doorways[doorway], @readings.doorways[doorway])
}

pub fn Simulation.containment_alarm_count(self) -> Int {
  var count = 0
  for doorway in 0..@readings.doorways.size {
    if @has_containment_alarm(doorway) { count += 1 }
  }

  count
}

fn Simulation.failures_under(self, next: Drill) -> Failures {
  next.failures(@suite, @readings.rooms.map(room => room.supply))
}

fn Simulation.directions(self) -> List<Direction> {
  @readings.doorways.map(shown => shown.direction)
}

// Works out the steady state that new settings lead to while these failures act, unless it has to
// be refused. `before` is how the air flows now.
fn settle_setting_in_drill(
  suite: Suite,
  settings: Settings,
  failures: Failures,
  before: [Direction],
) -> Readings {
  claim succeeds
    == (predict(suite, settings, failures) is some(steady)
      and is_no_worse(suite.doorways, before, steady.doorways)
      and is_safe(suite, settings))

  next = settle(suite, settings, failures)
  check_protection(suite.doorways, next.doorways, before)
  _ = settle_without_drill(suite, settings) catch reason {
    fail Refusal.only_with_drill_off(reason)
  }

  next
}

// Works out the steady state that these settings alone lead to, unless it has to be refused.
fn settle_without_drill(suite: Suite, settings: Settings) -> Readings {
  claim succeeds == is_safe(suite, settings)

  steady = settle(suite, settings, no_failures(suite))
  worst_allowed = List.filled(suite.doorways.size, Direction.clean_to_dirty)
  check_protection(suite.doorways, steady.doorways, worst_allowed)
  steady
}

fn settle(suite: Suite, settings: Settings, failures: Failures) -> Readings {
  hoods = exhaust.share(failures.remaining(settings.exhaust_capacity), suite.hoods, settings.hoods)
  readings.measure(suite, settings, failures, hoods) else fail Refusal.off_scale
}

fn check_protection(doorways: [Doorway], shown: [DoorwayReading], worst_allowed: [Direction]) {
  require shown.size == doorways.size and worst_allowed.size == doorways.size
  claim succeeds == is_no_worse(doorways, worst_allowed, shown)

  for i, doorway in doorways {
    if not doorway.is_protected { continue }
    match shown[i].direction {
      :clean_to_dirty => {}
      :still => if worst_allowed[i] == :clean_to_dirty { fail Refusal.stops(i, doorway.name) }
      :reversed => if worst_allowed[i] != :reversed { fail Refusal.reverses(i, doorway.name) }
    }
  }
}
