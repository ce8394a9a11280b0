// The state of the simulated suite. Every change goes through `Simulation.apply`.
import ./controls { Controls, Settings }
import ./drill { Drill, Failures, no_failures }
import ./exhaust
import ./readings { Direction, DoorwayReading, Readings }
import ./suite { Doorway, LitersPerSecond, Name, Suite }

// What a write changed: its first register that got a new value, and how many did in all.
pub data Change { address: u16, previous: u16, value: u16, register_count: u16 }

// Events are the accepted changes, numbered from 1.
pub data Event { number: Int, change: Change }

pub type Simulation {
  pub readonly suite: Frozen<Suite>,
  pub readonly controls: Controls,
  pub readonly failures: Failures,
  pub readonly readings: Readings,
  pub readonly latest_event: Event? = none,
  // The event that started each doorway's latest reversal. It's kept after the reversal ends, so
  // that a caller who polls slowly still learns of it.
  pub readonly reversal_causes: List<Event?>,
  // The event that last raised each doorway's containment alarm, which is kept in the same way.
  pub readonly containment_alarm_causes: List<Event?>,
}
  claim @controls.fits(@suite)
  claim @readings.rooms.size == @suite.rooms.size
    and @readings.doorways.size == @suite.doorways.size
  claim @reversal_causes.size == @readings.doorways.size
    and @containment_alarm_causes.size == @readings.doorways.size
  claim readings.measure(@suite, @controls.settings, @failures, @readings.hoods) == @readings
  claim readings.show_failures(@readings.rooms, @failures)
  claim if @controls.drill.is_on {
    @failures.follow(@controls.drill, @suite)
  } else {
    @failures == no_failures(@suite) and is_contained(@suite.doorways, @readings.doorways)
  }
  claim is_safe(@suite, @controls.settings)
  claim exhaust.follows_controls(@readings.hoods, @suite.hoods, @controls.settings.hoods)
  claim exhaust.serves_in_use_first(@readings.hoods)
  claim exhaust.serves_minimums_first(@readings.hoods)
  claim exhaust.serves_in_order(@readings.hoods)
  claim exhaust.uses_capacity_well(
    @readings.hoods,
    @failures.remaining(@controls.settings.exhaust_capacity),
  )
  claim exhaust.keeps_minimums(
    @readings.hoods,
    @failures.remaining(@controls.settings.exhaust_capacity),
  )
  claim (@latest_event?.number else 0) >= 0
  // Every containment alarm names an event, and so does every reversal at a protected doorway.
  claim every i, doorway in @suite.doorways {
    if doorway.is_protected and @readings.doorways[i].direction != :clean_to_dirty {
      @containment_alarm_causes[i] is some(event)
        and 1 <= event.number <= (@latest_event?.number else 0)
        and (@readings.doorways[i].direction == :still or @reversal_causes[i] is not none)
    }
  }
  // No doorway blames an event that hasn't happened.
  claim every cause in @reversal_causes {
    if cause is some(event) { 1 <= event.number <= (@latest_event?.number else 0) }
  }

// Air flows from the clean side to the dirty side of every protected doorway.
spec fn is_contained(doorways: [Doorway], shown: [DoorwayReading]) -> Bool {
  shown.size == doorways.size and every i, doorway in doorways {
    if doorway.is_protected { shown[i].direction == :clean_to_dirty }
  }
}

// Clean to dirty is best, then still, then reversed.
spec fn is_no_worse(doorways: [Doorway], before: [Direction], after: [DoorwayReading]) -> Bool {
  before.size == doorways.size and after.size == doorways.size and every i, doorway in doorways {
    if doorway.is_protected {
      match before[i] {
        :clean_to_dirty => after[i].direction == :clean_to_dirty
        :still => after[i].direction != :reversed
        :reversed => true
      }
    }
  }
}

// With no failure acting, the steady state under these settings fits the registers, and keeps every
// protected flow going.
pub spec fn is_safe(suite: Suite, settings: Settings) -> Bool {
  predict(suite, settings, no_failures(suite)) is some(steady)
    and is_contained(suite.doorways, steady.doorways)
}

// README.md's rule for which changes are accepted.
pub spec fn Simulation.allows(self, wanted: Controls) -> Bool {
  if not wanted.drill.is_on { return is_safe(@suite, wanted.settings) }

  steady = predict(@suite, wanted.settings, @failures_under(wanted.drill)) else return false
  wanted.settings == @controls.settings
    or (is_no_worse(@suite.doorways, @directions(), steady.doorways)
      and is_safe(@suite, wanted.settings))
}

// Only the claims call this. It runs the solver, so they take its answers as right.
fn predict(suite: Suite, settings: Settings, failures: Failures) -> Readings? {
  hoods = exhaust.share(failures.remaining(settings.exhaust_capacity), suite.hoods, settings.hoods)
  readings.measure(suite, settings, failures, hoods)
}

pub type Refusal =
  | reverses(doorway: Size, name: Name)
  | stops(doorway: Size, name: Name)
  | off_scale
  | only_with_drill_off(Refusal)

pub Refusal is Shown {
  fn text(self) -> LogLine {
    match self {
      :reverses(doorway, name) =>
        "air would flow backward at the protected doorway {doorway}, {name}"
      :stops(doorway, name) => "air would stand still at the protected doorway {doorway}, {name}"
      :off_scale => "a pressure or a flow would be too large for its register"
      :only_with_drill_off(reason) => "only with the drill off, {reason}"
    }
  }
}

pub fn Simulation.new(take suite: Suite) -> Simulation {
  claim succeeds == is_safe(suite, Controls.initial(suite).settings)
  claim if succeeds {
    result.suite == suite and result.controls == Controls.initial(suite)
  }

  claim if succeeds { result.latest_event is none }
  claim if succeeds {
    every cause in result.reversal_causes + result.containment_alarm_causes { cause is none }
  }

  controls = Controls.initial(suite)
  steady = settle_without_drill(suite, controls.settings)
  no_causes = List<Event?>.filled(suite.doorways.size, none)
  Simulation {
    controls,
    failures: no_failures(suite),
    suite: Frozen.of(suite),
    readings: steady,
    reversal_causes: no_causes,
    containment_alarm_causes: no_causes,
  }
}

pub fn Simulation.apply(edit self, take controls: Controls, change: Change) {
  proved require controls.fits(@suite)
  claim succeeds == (old self).allows(controls)
  claim if succeeds { @controls == controls and @suite == old @suite }
  claim if fails { identical(self, old self) }
  claim if succeeds {
    @latest_event is some(event)
      and event.change == change
      and event.number == (old self).event_count() + 1
  }

  // This event is named by the doorways that it reversed, and the others keep the cause they had.
  claim if succeeds {
    every i, cause in @reversal_causes {
      if @readings.doorways[i].direction == :reversed
          and (old @readings).doorways[i].direction != :reversed {
        cause == @latest_event
      } else {
        cause == (old @reversal_causes)[i]
      }
    }
  }

  // So it is with the containment alarms that it raised.
  claim if succeeds {
    every i, cause in @containment_alarm_causes {
      if @has_containment_alarm(i) and not (old self).has_containment_alarm(i) {
        cause == @latest_event
      } else {
        cause == (old @containment_alarm_causes)[i]
      }
    }
  }

  // A stuck valve's supply stays exactly as it was, whether or not this event made it stick.
  claim if succeeds and controls.drill.is_on {
    every i, room in @readings.rooms {
      if controls.drill.valves[i] == :stuck {
        identical(room.supply, (old @readings).rooms[i].supply)
      }
    }
  }

  claim if controls.settings != old @controls.settings {
    is_no_worse(@suite.doorways, (old self).directions(), @readings.doorways)
  }

  failures = @failures_under(controls.drill)
  steady = if not controls.drill.is_on {
    settle_without_drill(@suite, controls.settings)
  } else if controls.settings == @controls.settings {
    settle(@suite, controls.settings, failures)
  } else {
    // A write that changes a setting is judged as one, even if it changes the drill too.
    settle_setting_in_drill(@suite, controls.settings, failures, @directions())
  }

  latest_event = Event { number: @event_count() + 1, change }
  reversal_causes = List<Event?>.filled_by(@readings.doorways.size, i => {
    if is_reversed(steady.doorways[i]) and not is_reversed(@readings.doorways[i]) {
      latest_event
    } else {
      @reversal_causes[i]
    }
  })

  containment_alarm_causes = List<Event?>.filled_by(@readings.doorways.size, i => {
    is_raised = raises_containment_alarm(@suite.doorways[i], steady.doorways[i])
      and not @has_containment_alarm(i)
    if is_raised { latest_event } else { @containment_alarm_causes[i] }
  })

  self = Simulation {
    suite: @suite,
    controls,
    failures,
    readings: steady,
    latest_event,
    reversal_causes,
    containment_alarm_causes,
  }
}

pub fn Simulation.event_count(self) -> Int { @latest_event?.number else 0 }

pub fn Simulation.available_capacity(self) -> LitersPerSecond {
  @failures.remaining(@controls.settings.exhaust_capacity)
}

pub fn Simulation.has_containment_alarm(self, doorway: Int) -> Bool {
  raises_containment_alarm(@suite.doorways[doorway], @readings.doorways[doorway])
}

pub fn Simulation.containment_alarm_count(self) -> Int {
  var count = 0
  for doorway in 0..@readings.doorways.size {
    if @has_containment_alarm(doorway) { count += 1 }
  }

  count
}

fn raises_containment_alarm(doorway: Doorway, shown: DoorwayReading) -> Bool {
  doorway.is_protected and shown.direction != :clean_to_dirty
}

fn Simulation.failures_under(self, next: Drill) -> Failures {
  next.failures(@suite, @readings.rooms.map(room => room.supply))
}

fn Simulation.directions(self) -> List<Direction> {
  @readings.doorways.map(shown => shown.direction)
}

fn is_reversed(shown: DoorwayReading) -> Bool { shown.direction is :reversed }

// Works out the steady state that new settings lead to while these failures act, unless it has to
// be refused. `before` is how the air flows now.
fn settle_setting_in_drill(
  suite: Suite,
  settings: Settings,
  failures: Failures,
  before: [Direction],
) -> Readings {
  claim succeeds
    == (predict(suite, settings, failures) is some(steady)
      and is_no_worse(suite.doorways, before, steady.doorways)
      and is_safe(suite, settings))

  next = settle(suite, settings, failures)
  check_protection(suite.doorways, next.doorways, before)
  _ = settle_without_drill(suite, settings) catch reason {
    fail Refusal.only_with_drill_off(reason)
  }

  next
}

// Works out the steady state that these settings alone lead to, unless it has to be refused.
fn settle_without_drill(suite: Suite, settings: Settings) -> Readings {
  claim succeeds == is_safe(suite, settings)

  steady = settle(suite, settings, no_failures(suite))
  worst_allowed = List.filled(suite.doorways.size, Direction.clean_to_dirty)
  check_protection(suite.doorways, steady.doorways, worst_allowed)
  steady
}

fn settle(suite: Suite, settings: Settings, failures: Failures) -> Readings {
  hoods = exhaust.share(failures.remaining(settings.exhaust_capacity), suite.hoods, settings.hoods)
  readings.measure(suite, settings, failures, hoods) else fail Refusal.off_scale
}

fn check_protection(doorways: [Doorway], shown: [DoorwayReading], worst_allowed: [Direction]) {
  require shown.size == doorways.size and worst_allowed.size == doorways.size
  claim succeeds == is_no_worse(doorways, worst_allowed, shown)

  for i, doorway in doorways {
    if not doorway.is_protected { continue }
    match shown[i].direction {
      :clean_to_dirty => {}
      :still => if worst_allowed[i] == :clean_to_dirty { fail Refusal.stops(i, doorway.name) }
      :reversed => if worst_allowed[i] != :reversed { fail Refusal.reverses(i, doorway.name) }
    }
  }
}
