// Judges a change by the steady state that it leads to. The code comes first, and then the terms in
// which its claims are stated.
import ./controls { Settings }
import ./drill { Failures, no_failures }
import ./exhaust
import ./readings { Direction, DoorwayReading, Readings }
import ./refusal { Refusal }
import ./suite { Doorway, Suite }

// Works out the steady state, unless a reading would be off scale. That is all that is asked of a
// failure.
pub fn settle(suite: Suite, settings: Settings, failures: Failures) -> Readings {
  hoods = exhaust.share(failures.remaining(settings.exhaust_capacity), suite.hoods, settings.hoods)
  readings.measure(suite, settings, failures, hoods) else fail Refusal.off_scale
}

// Works out the steady state that these settings alone lead to, unless it has to be refused.
pub fn settle_without_drill(suite: Suite, settings: Settings) -> Readings {
  claim succeeds == is_safe(suite, settings)

  steady = settle(suite, settings, no_failures(suite))
  worst_allowed = List.filled(suite.doorways.size, Direction.clean_to_dirty)
  check_protection(suite.doorways, steady.doorways, worst_allowed)
  steady
}

// Works out the steady state that new settings lead to while these failures act, unless it has to
// be refused. `before` is how the air flows now.
pub fn settle_setting_in_drill(
  suite: Suite,
  settings: Settings,
  failures: Failures,
  before: [Direction],
) -> Readings {
  claim succeeds
    == (predict(suite, settings, failures) is some(steady)
      and is_no_worse(suite.doorways, before, steady.doorways)
      and is_safe(suite, settings))

  next = settle(suite, settings, failures)
  check_protection(suite.doorways, next.doorways, before)
  _ = settle_without_drill(suite, settings) catch reason {
    fail Refusal.only_with_drill_off(reason)
  }

  next
}

fn check_protection(doorways: [Doorway], shown: [DoorwayReading], worst_allowed: [Direction]) {
  require shown.size == doorways.size and worst_allowed.size == doorways.size
  claim succeeds == is_no_worse(doorways, worst_allowed, shown)

  for i, doorway in doorways {
    if not doorway.is_protected { continue }
    match shown[i].direction {
      :clean_to_dirty => {}
      :still => if worst_allowed[i] == :clean_to_dirty { fail Refusal.stops(i, doorway.name) }
      :reversed => if worst_allowed[i] != :reversed { fail Refusal.reverses(i, doorway.name) }
    }
  }
}

// Air flows from the clean side to the dirty side of every protected doorway.
pub spec fn is_contained(doorways: [Doorway], shown: [DoorwayReading]) -> Bool {
  shown.size == doorways.size and every i, doorway in doorways {
    if doorway.is_protected { shown[i].direction == :clean_to_dirty }
  }
}

// Clean to dirty is best, then still, then reversed.
pub spec fn is_no_worse(doorways: [Doorway], before: [Direction], after: [DoorwayReading]) -> Bool {
  before.size == doorways.size and after.size == doorways.size and every i, doorway in doorways {
    if doorway.is_protected {
      match before[i] {
        :clean_to_dirty => after[i].direction == :clean_to_dirty
        :still => after[i].direction != :reversed
        :reversed => true
      }
    }
  }
}

// With no failure acting, the steady state under these settings fits the registers, and keeps every
// protected flow going.
pub spec fn is_safe(suite: Suite, settings: Settings) -> Bool {
  predict(suite, settings, no_failures(suite)) is some(steady)
    and is_contained(suite.doorways, steady.doorways)
}

// Only the claims call this. It runs the solver, so they take its answers as right. It's kept apart
// from `settle`, so that one slip can't change both.
pub fn predict(suite: Suite, settings: Settings, failures: Failures) -> Readings? {
  hoods = exhaust.share(failures.remaining(settings.exhaust_capacity), suite.hoods, settings.hoods)
  readings.measure(suite, settings, failures, hoods)
}
