// Makes random writes to the example suite, and checks the rules in NOTES.md after each one. It
// looks only at the registers, as building software would.
import random
import ./fixtures { example, suite_of }
import ./holding_registers
import ./input_registers
import ./simulation { Simulation }

fn input(state: Simulation, address: Size) -> Int {
  i16.wrap(input_registers.value_at(state, address))
}

fn holding(state: Simulation, address: Size) -> Int {
  i16.wrap(holding_registers.value_at(state, address))
}

fn event_at(state: Simulation, start: Size) -> List<Int> {
  List.filled_by(6, i => input(state, start + i))
}

fn expect_exhaust_shared(state: Simulation) {
  var total_needed = 0, total_drawn = 0, idle_drawn = 0, is_user_starved = false
  for i, hood in state.suite.hoods {
    (needed, drawn) = (input(state, 4000 + i), input(state, 5000 + i))
    through_sash = (hood.width_mm * holding(state, 2000 + i)).ceil_div(2000)  // At 0.5 m/s.
    expect needed == max(through_sash, Int(hood.min_exhaust)) and drawn <= needed
    expect input(state, 6000 + i) == if drawn < needed { 1 } else { 0 }

    total_needed += needed
    total_drawn += drawn
    if holding(state, 3000 + i) == 0 {
      idle_drawn += drawn
    } else if drawn < needed {
      is_user_starved = true
    }
  }

  expect total_drawn == min(total_needed, holding(state, 0))
  expect not is_user_starved or idle_drawn == 0
}

fn expect_room_balanced(state: Simulation, index: Size) {
  room = state.suite.rooms[index]
  supply = input(state, 2000 + index)
  var surplus = supply - room.general_exhaust, rounded_flows = 1
  for i, hood in state.suite.hoods {
    if hood.room == index { surplus -= input(state, 5000 + i) }
  }

  for i, doorway in state.suite.doorways {
    if doorway.clean != :room(index) and doorway.dirty != :room(index) { continue }
    is_inward = (doorway.dirty == :room(index)) == (input(state, 7000 + i) == 1)
    surplus += if is_inward { input(state, 8000 + i) } else { -input(state, 8000 + i) }
    rounded_flows += 1
  }

  expect 2 * surplus.abs() <= rounded_flows

  error = input(state, 1000 + index) - holding(state, 1000 + index)
  match input(state, 3000 + index) {
    0 => expect error == 0 and room.min_supply <= supply <= room.max_supply
    1 => expect error <= 0 and supply == room.max_supply
    else => expect error >= 0 and supply == room.min_supply
  }
}

fn expect_doorways_right(before: Simulation, after: Simulation) {
  for i, doorway in after.suite.doorways {
    if doorway.is_protected { expect input(after, 7000 + i) == 1 }
    has_reversed = input(after, 7000 + i) == 2 and input(before, 7000 + i) != 2
    cause = if has_reversed { event_at(after, 10) } else { event_at(before, 10_000 + 6 * i) }
    expect event_at(after, 10_000 + 6 * i) == cause
  }
}

fn draw_write(edit rng: random.Rng) -> (u16, List<u16>) {
  (start, size, low, high) = [
    (0, 1, 0, 1600),
    (1000, 4, -400, 50),
    (2000, 3, 0, 610),
    (3000, 3, 0, 1),
    (4000, 5, 0, 1),
  ][rng.below(5)]
  offset = rng.below(size)
  count = 1 + rng.below(size - offset)
  (u16(start + offset), List.filled_by(count, _ => u16.wrap(low + rng.below(high - low + 1))))
}

// Returns the final state, and the number of writes that were refused.
fn write_at_random(seed: u64, count: Int) -> (Simulation, Int) {
  var rng = random.new(seed), state = Simulation(suite_of(example)), refusals = 0
  for _ in 0..count {
    (start, values) = draw_write(edit rng)
    before = state
    holding_registers.write(edit state, start, values) catch _ {
      expect state == before
      refusals += 1
      continue
    }

    for i, value in values { expect holding_registers.value_at(state, start + i) == value }
    expect_exhaust_shared(state)
    for room in 0..state.suite.rooms.size { expect_room_balanced(state, room) }
    expect_doorways_right(before, state)
  }

  (state, refusals)
}

test "the rules hold after any writes" (seed: u64) { _ = write_at_random(seed, 30) }

test "the rules hold through a long run that has refusals and reversals" {
  (state, refusals) = write_at_random(1, 5_000)
  expect 100 < refusals < 2_500
  expect state.reversal_causes.map(cause => cause is not none) == [true, false, false, true, false]
}
