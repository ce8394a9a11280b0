// The events, and which of them each doorway names.
import ./readings { DoorwayReading, raises_containment_alarm }
import ./suite { Doorway }

// What a write changed: its first register that got a new value, and how many did in all.
pub data Change { address: u16, previous: u16, value: u16, register_count: u16 }

// Events are the accepted changes, numbered from 1.
pub data Event { number: Int, change: Change }

pub type History {
  pub readonly latest_event: Event? = none,
  // The event that started each doorway's latest reversal. It's kept after the reversal ends, so
  // that a caller who polls slowly still learns of it.
  pub readonly reversal_causes: List<Event?>,
  // The event that last raised each doorway's containment alarm, which is kept in the same way.
  pub readonly containment_alarm_causes: List<Event?>,
}
  claim @event_count() >= 0
  // No doorway blames an event that hasn't happened.
  claim every cause in @reversal_causes {
    if cause is some(event) { @has_happened(event) }
  }

pub fn History.new(doorway_count: Size) -> History {
  no_causes = List<Event?>.filled(doorway_count, none)
  History { reversal_causes: no_causes, containment_alarm_causes: no_causes }
}

// Returns the history with one more event, which took the doorways from `before` to `after`.
pub fn History.with_event(
  self,
  change: Change,
  doorways: [Doorway],
  before: [DoorwayReading],
  after: [DoorwayReading],
) -> History {
  event = Event { number: (@latest_event?.number else 0) + 1, change }
  reversal_causes = next_causes(@reversal_causes, event, i => {
    after[i].is_reversed() and not before[i].is_reversed()
  })

  containment_alarm_causes = next_causes(@containment_alarm_causes, event, i => {
    raises_containment_alarm(doorways[i], after[i])
      and not raises_containment_alarm(doorways[i], before[i])
  })

  History { latest_event: event, reversal_causes, containment_alarm_causes }
}

// The event becomes the cause at each doorway where it started something. The others keep theirs.
fn next_causes(causes: [Event?], event: Event, has_started: fn(Int) -> Bool) -> List<Event?> {
  List<Event?>.filled_by(causes.size, i => if has_started(i) { event } else { causes[i] })
}

pub spec fn History.event_count(self) -> Int { @latest_event?.number else 0 }

spec fn History.has_happened(self, event: Event) -> Bool { 1 <= event.number <= @event_count() }

pub spec fn History.fits(self, doorways: [Doorway]) -> Bool {
  @reversal_causes.size == doorways.size and @containment_alarm_causes.size == doorways.size
}

// Every containment alarm names an event, and so does every reversal at a protected doorway.
pub spec fn History.explains(self, doorways: [Doorway], shown: [DoorwayReading]) -> Bool {
  @fits(doorways) and shown.size == doorways.size and every i, doorway in doorways {
    if doorway.is_protected and shown[i].direction != :clean_to_dirty {
      @containment_alarm_causes[i] is some(event)
        and @has_happened(event)
        and (shown[i].direction == :still or @reversal_causes[i] is not none)
    }
  }
}
