// Makes random writes to the example and to random suites, and checks the rules in NOTES.md after
// each one. It looks only at the registers, as building software would, and compares them all with
// a plain model's.
import random
import ./airflow { Airflow }
import ./fixtures { draw_number, draw_setpoint, draw_suite, example, suite_of }
import ./holding_registers
import ./input_registers
import ./modbus { Exception }
import ./model { Model, Outcome }
import ./refusal { Refusal }
import ./simulation { Simulation }
import ./suite { Space, Suite }

fn input(state: Simulation, address: Size) -> Int { input_registers.value_at(state, address) }

fn holding(state: Simulation, address: Size) -> Int { holding_registers.value_at(state, address) }

// Returns what a failure's register holds while it acts, and otherwise 0.
fn failure(state: Simulation, address: Size) -> Int {
  holding(state, 5000) * holding(state, address)
}

fn pressure_in(state: Simulation, space: Space) -> Int {
  if space is :room(room) { i16.wrap(input(state, 1000 + room)) } else { 0 }
}

fn event_at(state: Simulation, start: Size) -> List<Int> {
  List.filled_by(6, i => input(state, start + i))
}

fn expect_exhaust_shared(state: Simulation) {
  var total_needed = 0, total_drawn = 0, idle_drawn = 0, is_user_starved = false
  for i, hood in state.suite.hoods {
    (needed, drawn) = (input(state, 4000 + i), input(state, 5000 + i))
    area_mm2 = hood.width_mm * holding(state, 2000 + i)
    through_sash = (area_mm2 * hood.face_velocity.units * 10).ceil_div(1_000_000)
    expect needed == max(through_sash, Int(hood.min_exhaust)) and drawn <= needed
    expect input(state, 6000 + i) == if drawn < needed { 1 } else { 0 }

    total_needed += needed
    total_drawn += drawn
    if holding(state, 3000 + i) == 0 {
      idle_drawn += drawn
    } else if drawn < needed {
      is_user_starved = true
    }
  }

  expect input(state, 4) == holding(state, 0) * (100 - failure(state, 5001)) / 100
  expect total_drawn == min(total_needed, input(state, 4))
  expect not is_user_starved or idle_drawn == 0
}

fn expect_room_balanced(state: Simulation, index: Size) {
  room = state.suite.rooms[index]
  supply = input(state, 2000 + index)
  var surplus = supply, rounded_flows = 1
  if failure(state, 7000 + index) == 0 { surplus -= room.general_exhaust }
  for i, hood in state.suite.hoods {
    if hood.room == index { surplus -= input(state, 5000 + i) }
  }

  for i, doorway in state.suite.doorways {
    if doorway.clean != :room(index) and doorway.dirty != :room(index) { continue }
    is_inward = (doorway.dirty == :room(index)) == (input(state, 7000 + i) == 1)
    surplus += if is_inward { input(state, 8000 + i) } else { -input(state, 8000 + i) }
    rounded_flows += 1
  }

  expect 2 * surplus.abs() <= rounded_flows

  error = pressure_in(state, :room(index)) - i16.wrap(holding(state, 1000 + index))
  valve_failure = failure(state, 6000 + index)
  expect (input(state, 3000 + index) == 3) == (valve_failure != 0)
  match input(state, 3000 + index) {
    0 => expect error == 0 and room.min_supply <= supply <= room.max_supply
    1 => expect error <= 0 and supply == room.max_supply
    2 => expect error >= 0 and supply == room.min_supply
    else => {
      if valve_failure == 2 { expect supply == 0 }
      if valve_failure == 3 { expect supply == room.max_supply }
    }
  }
}

// This is README.md's formula, for a drop in tenths of a pascal.
fn flow_through(area_cm2: Int, drop: Int) -> F64 {
  0.0827 * F64(area_cm2 * drop.sign()) * (F64(drop.abs()) / 10).sqrt()
}

// Air flows toward the lower pressure, as fast as the formula says, give or take the rounding.
fn expect_flow_follows_pressure(state: Simulation, index: Size) {
  doorway = state.suite.doorways[index]
  drop = pressure_in(state, doorway.clean) - pressure_in(state, doorway.dirty)
  direction = input(state, 7000 + index)
  if doorway.is_protected and holding(state, 5000) == 0 { expect direction == 1 and drop >= 0 }
  if drop.abs() > 1 {
    expect direction == if drop > 0 { 1 } else { 2 }
  }

  open = max(holding(state, 4000 + index), failure(state, 8000 + index))
  area_cm2 = Int(doorway.gap_cm2) + open * doorway.door_cm2
  flow = F64(input(state, 8000 + index) * if direction == 2 { -1 } else { 1 })
  expect flow_through(area_cm2, drop - 1) - 0.5 <= flow <= flow_through(area_cm2, drop + 1) + 0.5
}

fn expect_rules_kept(state: Simulation) {
  expect_exhaust_shared(state)
  for room in 0..state.suite.rooms.size { expect_room_balanced(state, room) }
  for doorway in 0..state.suite.doorways.size { expect_flow_follows_pressure(state, doorway) }
}

// Where a doorway's register in the block at `watched` has come to read `value`, its six in the
// block at `causes` show the latest event. At every other doorway they're as they were.
fn expect_causes_right(
  before: Simulation,
  after: Simulation,
  watched: Size,
  value: Int,
  causes: Size,
) {
  for i in 0..after.suite.doorways.size {
    has_started = input(after, watched + i) == value and input(before, watched + i) != value
    cause = if has_started { event_at(after, 10) } else { event_at(before, causes + 6 * i) }
    expect event_at(after, causes + 6 * i) == cause
  }
}

// Only a failure raises a containment alarm or reverses a protected doorway.
fn expect_containment_alarms_right(before: Simulation, after: Simulation, is_setting: Bool) {
  for i, doorway in after.suite.doorways {
    is_raised = input(after, 9000 + i) == 1
    expect is_raised == (doorway.is_protected and input(after, 7000 + i) != 1)
    if is_setting and is_raised { expect input(before, 9000 + i) == 1 }
    if is_setting and doorway.is_protected and input(after, 7000 + i) == 2 {
      expect input(before, 7000 + i) == 2
    }
  }
}

// A few writes run past the end of their block.
fn draw_write(edit rng: random.Rng, suite: Suite, has_drills: Bool) -> (u16, List<u16>) {
  (rooms, hoods, doorways) = (suite.rooms.size, suite.hoods.size, suite.doorways.size)

  // These are the start and the size of each block in README.md's two tables of holding registers.
  settings: List<(Int, Int)> = [
    (0, 1),
    (1000, rooms),
    (2000, hoods),
    (3000, hoods),
    (4000, doorways),
  ]
  failures: List<(Int, Int)> = [(5000, 2), (6000, rooms), (7000, rooms), (8000, doorways)]
  blocks = if has_drills { settings + failures } else { settings }
  (block_start, size) = blocks[rng.below(blocks.size)]
  end = if size == 0 or rng.chance(0.05) { size + 1 } else { size }
  offset = rng.below(end)
  start = block_start + offset
  count = 1 + rng.below(end - offset)
  (u16(start), List.filled_by(count, i => u16.wrap(draw_value(edit rng, suite, start + i))))
}

// A few values are just too large.
fn draw_value(edit rng: random.Rng, suite: Suite, address: Int) -> Int {
  if address < 1000 {
    return draw_number(edit rng, 0, 400 * suite.hoods.size, 65_535)
  }

  if address < 2000 { return draw_setpoint(edit rng) }

  most = match address {
    5001 => 100
    6000..=6999 => 3
    else => Int(suite.hoods.get(address - 2000)?.max_sash_mm else 1)
  }

  if rng.chance(0.02) { most + 1 } else { draw_number(edit rng, 0, most, most) }
}

fn expect_same_registers(state: Simulation, model: Model) {
  for address, value in model.holding { expect holding(state, Size(address)) == value }
  for address, value in model.input { expect input(state, Size(address)) == value }
}

fn outcome_of(edit state: Simulation, start: u16, values: [u16]) -> Outcome {
  holding_registers.write(edit state, start, values) catch reason {
    return match reason {
      Exception(:illegal_address) => :bad_address
      Exception(:illegal_value) => :bad_value
      Exception(other) => panic("a write failed with {other}")
      Refusal(:off_scale) => :off_scale
      Refusal(:only_with_drill_off(_)) => :only_with_drill_off
      Refusal(_) => :unsafe_flow
    }
  }

  :accepted
}

data Run { state: Simulation, outcomes: List<Outcome> }

// Returns none if the server won't start with this suite. The model says how each write has to end,
// so no refusal is taken on trust.
fn write_at_random(
  edit rng: random.Rng,
  suite: Suite,
  count: Int,
  has_drills: Bool = false,
) -> Run? {
  var model = Model.start(suite) else {
    expect Simulation(suite) fails _
    return none
  }

  var state = Simulation(suite), outcomes = List<Outcome>()
  expect_same_registers(state, model)
  expect_rules_kept(state)
  for _ in 0..count {
    (start, values) = draw_write(edit rng, suite, has_drills)
    before = state
    outcome = outcome_of(edit state, start, values)
    outcomes.push(outcome)
    expect outcome == model.write(start, values)
    expect_same_registers(state, model)
    if outcome != :accepted {
      expect state == before
      continue
    }

    for i, value in values { expect holding_registers.value_at(state, start + i) == value }
    expect_rules_kept(state)
    expect_causes_right(before, state, watched: 7000, value: 2, causes: 10_000)
    expect_causes_right(before, state, watched: 9000, value: 1, causes: 20_000)
    expect_containment_alarms_right(before, state, is_setting: start < 5000)
  }

  expect outcome_of(edit state, 5000, [0]) == :accepted and model.write(5000, [0]) == :accepted
  expect_same_registers(state, model)
  expect_rules_kept(state)

  Run { state, outcomes }
}

test "the rules hold after any writes to any suite" (seed: u64) {
  var rng = random.new(seed)
  has_drills = each(false, true)
  _ = write_at_random(edit rng, suite_of(example), 30, has_drills)
  for _ in 0..10 {
    drawn = draw_suite(edit rng)
    _ = write_at_random(edit rng, drawn, 30, has_drills)
  }
}

test "the rules hold through a long run that has refusals and reversals" {
  var rng = random.new(1)
  Run { state, outcomes } =
    write_at_random(edit rng, suite_of(example), 5_000) else panic("the example starts")
  expect 100 < outcomes.count(outcome => outcome != :accepted) < 2_500
  expect state.history.reversal_causes.map(cause => cause is not none)
    == [true, false, false, true, false]
}

test "the rules hold in random suites that meet every outcome, reversals, alarms and shortages" {
  set_time_limit(120s)
  var rng = random.new(1), runs = List<Run>()
  for i in 0..2_000 {
    drawn = draw_suite(edit rng)
    if write_at_random(edit rng, drawn, 40, has_drills: i >= 1_000) is some(run) { runs.push(run) }
  }

  for outcome in Outcome.all { expect runs.count(run => run.outcomes.has(outcome)) >= 10 }
  expect runs.count(run => run.state.history.reversal_causes.any(cause => cause is not none)) >= 10
  expect runs.count(
    run => run.state.history.containment_alarm_causes.any(cause => cause is not none)
  ) >= 10
  expect runs.count(
    run => run.state.readings.hoods.any(hood => hood.is_in_use and hood.is_starved())
  ) >= 10
}

// This is README.md's limit, in pascals and in liters a second.
const tolerance = 0.005

fn direction_code(flow: F64) -> Int {
  if flow.abs() < 0.01 { 0 } else if flow > 0 { 1 } else { 2 }
}

// Each reading is one that this air could give, if it were off by no more than the tolerance.
fn expect_shown(state: Simulation, air: Airflow) {
  for i, room in air.rooms {
    expect (F64(pressure_in(state, :room(i))) / 10 - room.pressure).abs() <= 0.05 + tolerance
    expect (F64(input(state, 2000 + i)) - room.supply).abs() <= 0.5 + tolerance
  }

  for i, flow in air.flows {
    expect (F64(input(state, 8000 + i)) - flow.abs()).abs() <= 0.5 + tolerance
    expect [flow - tolerance, flow + tolerance].map(direction_code).has(input(state, 7000 + i))
  }
}

// Makes some valves stick, and nothing else fail. During a drill they may have been shut or wide
// open. Otherwise they're prepared, and stick as the drill starts.
fn stick_some_valves(edit rng: random.Rng, edit state: Simulation) {
  room_count = state.suite.rooms.size
  share = [0.2, 0.6, 1.0][rng.below(3)]
  valves = List<u16>.filled_by(room_count, i => {
    if rng.chance(share) { 1 } else { u16(failure(state, 6000 + i)) }
  })

  holding_registers.write(edit state, 6000, valves)
  if holding(state, 5000) == 0 {
    holding_registers.write(edit state, 7000, List.filled(room_count, u16(0)))
    holding_registers.write(edit state, 8000, List.filled(state.suite.doorways.size, u16(0)))
    holding_registers.write(edit state, 5000, [1, 0])
  }
}

// After each of some random writes, this sticks valves in a copy of the simulation.
fn expect_sticking_moves_no_air(edit rng: random.Rng, suite: Suite) {
  var model = Model.start(suite) else return
  var state = Simulation(suite)
  for _ in 0..30 {
    (start, values) = draw_write(edit rng, suite, has_drills: true)
    expect outcome_of(edit state, start, values) == model.write(start, values)

    var stuck = copy state
    for _ in 0..2 {
      stick_some_valves(edit rng, edit stuck)
      expect_shown(stuck, model.air)
    }
  }
}

test "a write that only makes valves stick moves no air, in any state of any suite" (seed: u64) {
  var rng = random.new(seed)
  expect_sticking_moves_no_air(edit rng, suite_of(example))
  for _ in 0..10 {
    drawn = draw_suite(edit rng)
    expect_sticking_moves_no_air(edit rng, drawn)
  }
}
