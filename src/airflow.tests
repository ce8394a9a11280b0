import random

fn is_near(a: F64, b: F64) -> Bool { (a - b).abs() < 0.001 }

// One room with a 100 cm² gap to the outside, which lets in 8.27 L/s times the root of the
// pressure.
fn lone_room(exhaust: F64) -> RoomAir {
  ducts = Ducts { setpoint: -25, min_supply: 100, max_supply: 500, exhaust }
  solve([ducts], [Opening { from: :outside, to: :room(0), area_cm2: 100 }]).rooms[0]
}

test "the valve supplies the exhaust, less what leaks in at the setpoint" {
  room = lone_room(300)
  expect room.valve == :holding and room.pressure == -25 and is_near(room.supply, 258.65)
}

test "once the valve is fully open, the pressure falls" {
  room = lone_room(582.7)
  expect room.valve == :fully_open and room.supply == 500 and is_near(room.pressure, -100)
}

test "once the valve is at its minimum, the pressure rises" {
  room = lone_room(83.46)
  expect room.valve == :at_minimum and room.supply == 100 and is_near(room.pressure, 4)
  expect is_near(lone_room(100).pressure, 0)
}

test "rounding doesn't stop a balanced room at 0 Pa from holding its pressure" {
  neutral = Ducts { setpoint: 0, min_supply: 73, max_supply: 73, exhaust: 73 }
  closet = Ducts { ..neutral, setpoint: F64(each(-30..30)) / 10 }
  openings = [
    Opening { from: :outside, to: :room(0), area_cm2: 300 },
    Opening { from: :room(0), to: :room(1), area_cm2: 200 },
  ]
  expect solve([neutral, closet], openings).rooms[0].valve == :holding
}

// The first room loses 4 L/s, which can only come in through its 1 cm² gap, and open doors lead on
// from it to a row of others. Near -2339 Pa, a pascal changes that leak by under 0.001 L/s.
test "tight rooms reach their pressure, even from a setpoint at which the air all but balances" {
  setpoint = each(-10.0, -2_338.0, -2_339.4, -2_341.0, -3_000.0)
  var rooms: List<Ducts> = [Ducts { setpoint, min_supply: 0, max_supply: 0, exhaust: 4 }]
  var openings: List<Opening> = [Opening { from: :outside, to: :room(0), area_cm2: 1 }]
  for room in 1..each(1, 2, 5, 100) {
    rooms.push(Ducts { setpoint, min_supply: 0, max_supply: 0, exhaust: 0 })
    openings.push(Opening { from: :room(room - 1), to: :room(room), area_cm2: 20_000 })
  }

  for room in solve(rooms, openings).rooms { expect is_near(room.pressure, -(4 / 0.0827).powi(2)) }
}

// This is README.md's formula.
fn flow_through(opening: Opening, pressures: [F64]) -> F64 {
  var drop = 0.0
  if opening.from is :room(room) { drop += pressures[room] }
  if opening.to is :room(room) { drop -= pressures[room] }
  speed = min(drop.abs().sqrt(), drop.abs() / 0.001.sqrt())
  0.0827 * opening.area_cm2 * if drop < 0 { -speed } else { speed }
}

// Checks a solution against the physics, with none of the solver's own code. This bounds the air
// that is unaccounted for, and `expect_recovered` bounds the error in a pressure.
fn expect_steady(rooms: [Ducts], openings: [Opening], solved: Airflow) {
  var surplus = List.filled_by(rooms.size, i => solved.rooms[i].supply - rooms[i].exhaust)
  pressures = solved.rooms.map(room => room.pressure)
  for i, opening in openings {
    if opening.from is :room(room) { surplus[room] -= solved.flows[i] }
    if opening.to is :room(room) { surplus[room] += solved.flows[i] }
    expect is_near(solved.flows[i], flow_through(opening, pressures))
  }

  for i, air in solved.rooms {
    expect surplus[i].abs() < 0.005
    expect rooms[i].min_supply <= air.supply <= rooms[i].max_supply
    if air.pressure < rooms[i].setpoint { expect air.supply == rooms[i].max_supply }
    if air.pressure > rooms[i].setpoint { expect air.supply == rooms[i].min_supply }
  }
}

// Draws a whole number under `limit`, with each order of magnitude about as likely as the next.
fn draw(edit rng: random.Rng, limit: F64) -> F64 { limit.pow(rng.float()).floor() - 1 }

fn draw_space(edit rng: random.Rng, room_count: Size) -> Space {
  choice = rng.below(room_count + 1)
  if choice == room_count { :outside } else { :room(choice) }
}

// Solves a random suite, and returns whether its pressures are in the registers' range. Beyond it
// the solver only has to finish, since such a state is refused.
fn try_suite(seed: u64, room_count: Size, have_valves_failed: Bool = false) -> Bool {
  var rng = random.new(seed), rooms = List<Ducts>(), openings = List<Opening>()
  most_flow = [4.0, 300.0, 32_000.0][rng.below(3)]
  most_pressure = [3.0, 50.0, 3_276.0][rng.below(3)]
  for room in 0..room_count {
    min_supply = draw(edit rng, most_flow)
    rooms.push(Ducts {
      setpoint: draw(edit rng, most_pressure) - draw(edit rng, most_pressure),
      min_supply,
      max_supply: min_supply + draw(edit rng, most_flow),
      exhaust: draw(edit rng, 2 * most_flow),
    })

    for _ in 0..=rng.below(3) {
      from = draw_space(edit rng, room)
      openings.push(Opening { from, to: :room(room), area_cm2: 1 + draw(edit rng, 131_070) })
    }
  }

  if have_valves_failed {
    for i, air in solve(rooms, openings).rooms {
      // A valve sticks at its exact supply, and may be a little off once a setting has changed.
      // The others are shut or wide open.
      supply = [air.supply, air.supply.round(), 0, rooms[i].max_supply][rng.below(4)]
      rooms[i] = Ducts { ..rooms[i], min_supply: supply, max_supply: supply }
    }
  }

  solved = solve(rooms, openings)
  if solved.rooms.any(room => room.pressure.abs() > 3_277) { return false }
  expect_steady(rooms, openings, solved)
  true
}

type RoomCount = Int where 0 <= it <= 12

test "any small suite settles to a steady state" (seed: u64, room_count: RoomCount) {
  _ = try_suite(seed, room_count)
}

test "suites of up to the largest size settle to a steady state" {
  set_time_limit(120s)
  in_range = List.filled_by(300, i => try_suite(u64(i), i % 100 + 1))
  expect in_range.count(is_in_range => is_in_range) > 50
}

test "suites settle with every valve stuck, shut or wide open" {
  set_time_limit(120s)
  in_range = List.filled_by(100, i => try_suite(u64(i), i + 1, have_valves_failed: true))
  expect in_range.count(is_in_range => is_in_range) > 15
}

// Draws 0 half of the time, and otherwise a number of any magnitude from 0.001 to 1,000.
fn draw_margin(edit rng: random.Rng) -> F64 {
  if rng.below(2) == 0 { 0 } else { 0.001 * 1e6.pow(rng.float()) }
}

// Draws the rooms' pressures, anywhere in the registers' range, and the openings between them. Many
// rooms have a neighbor's pressure, and in many suites only cracks lead out of such a group.
fn draw_layout(edit rng: random.Rng, room_count: Size) -> (List<F64>, List<Opening>) {
  var pressures = List<F64>(), openings = List<Opening>()
  most_pressure = [0.01, 50.0, 3_276.0][rng.below(3)]
  most_area = [1.0, 300.0, 131_070.0][rng.below(3)]
  most_openings = [1, 3, 10][rng.below(3)]
  for room in 0..room_count {
    pressures.push(most_pressure * (2 * rng.float() - 1))
    for i in 0..=rng.below(most_openings) {
      from = draw_space(edit rng, room)
      var area_cm2 = 1 + draw(edit rng, most_area)
      if i == 0 and from is :room(neighbor) and rng.below(2) == 0 {
        pressures[room] = pressures[neighbor]
        area_cm2 = 131_070 - draw(edit rng, 131_070)
      }

      openings.push(Opening { from, to: :room(room), area_cm2 })
    }
  }

  (pressures, openings)
}

// Draws the answer first, and then ducts for which it's the one steady state. The solver has to
// find it to a hundredth of a pressure register's step, and to half of the flow that counts as
// still.
fn expect_recovered(seed: u64, room_count: Size) {
  var rng = random.new(seed)
  (pressures, openings) = draw_layout(edit rng, room_count)
  flows = openings.map(opening => flow_through(opening, pressures))
  var inflows = List.filled(room_count, 0.0)
  for i, opening in openings {
    if opening.from is :room(room) { inflows[room] -= flows[i] }
    if opening.to is :room(room) { inflows[room] += flows[i] }
  }

  supplies = inflows.map(inflow => max(-inflow, 0) + draw_margin(edit rng))
  shared_miss = draw_margin(edit rng) - draw_margin(edit rng)
  is_miss_shared = rng.below(2) == 0
  rooms = List.filled_by(room_count, i => {
    // A room only misses its setpoint if its valve is at the limit on that side.
    miss = if is_miss_shared { shared_miss } else { draw_margin(edit rng) - draw_margin(edit rng) }
    Ducts {
      setpoint: pressures[i] - miss,
      min_supply: if miss > 0 { supplies[i] } else { max(supplies[i] - draw_margin(edit rng), 0) },
      max_supply: if miss < 0 { supplies[i] } else { supplies[i] + draw_margin(edit rng) },
      exhaust: supplies[i] + inflows[i],
    }
  })

  solved = solve(rooms, openings)
  for i, air in solved.rooms {
    expect (air.pressure - pressures[i]).abs() < 0.005
    expect (air.supply - supplies[i]).abs() < 0.005
  }

  for i, flow in solved.flows { expect (flow - flows[i]).abs() < 0.005 }
}

test "any small suite's known steady state is found" (seed: u64, room_count: RoomCount) {
  expect_recovered(seed, room_count)
}

test "known steady states are found in suites of up to the largest size" {
  set_time_limit(120s)
  for i in 0..2_000 { expect_recovered(u64(i), i % 8 + 1) }
  for i in 1..=100 { expect_recovered(u64(i), i) }
}

// Here the air balances down to rounding errors while a pressure is still 0.0012 Pa off.
test "the worst of a million known steady states is found" { expect_recovered(41_819, 12) }

// In a real building many rooms and doors are alike, and one room may have most of the doors. Their
// rounding errors then add up, where those in the suites above cancel out.
fn expect_alike_rooms_steady(seed: u64, room_count: Size) {
  var rng = random.new(seed)
  setpoint = (draw(edit rng, 10_000) - draw(edit rng, 10_000)) / 10
  alike = Ducts { setpoint, min_supply: 20, max_supply: 25, exhaust: draw(edit rng, 50) }
  var rooms = List.filled(room_count, alike)
  if rng.chance(0.5) {
    rooms[0] = Ducts { setpoint, min_supply: 0, max_supply: 6_000, exhaust: 3_000 }
  }

  // The entrance is wide enough to keep every pressure in the registers' range.
  var openings: List<Opening> = [Opening { from: :outside, to: :room(0), area_cm2: 1_000 }]
  area_cm2 = F64(rng.between(20_000, 131_070))
  is_row = rng.chance(0.5)
  for i in 0..rng.between(room_count, suite.max_items - 1) {
    room = Size(1 + i % (room_count - 1))
    neighbor = if is_row { Size(room - 1) } else { 0 }
    openings.push(Opening { from: :room(neighbor), to: :room(room), area_cm2 })
  }

  expect_steady(rooms, openings, solve(rooms, openings))
}

test "suites of alike rooms settle, with up to the most doorways" {
  set_time_limit(120s)
  for i in 0..500 {
    expect_alike_rooms_steady(u64(i), [2, 3, 10, 30, 100][i % 5])
  }
}
