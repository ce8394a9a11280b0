import random

fn is_near(a: F64, b: F64) -> Bool { (a - b).abs() < 0.001 }

// One room with a 100 cm² gap to the outside, which lets in 8.27 L/s times the root of the
// pressure.
fn lone_room(exhaust: F64) -> RoomAir {
  ducts = Ducts { setpoint: -25, min_supply: 100, max_supply: 500, exhaust }
  solve([ducts], [Opening { from: :outside, to: :room(0), area_cm2: 100 }]).rooms[0]
}

test "the valve supplies the exhaust, less what leaks in at the setpoint" {
  room = lone_room(300)
  expect room.valve == :holding and room.pressure == -25 and is_near(room.supply, 258.65)
}

test "once the valve is fully open, the pressure falls" {
  room = lone_room(582.7)
  expect room.valve == :fully_open and room.supply == 500 and is_near(room.pressure, -100)
}

test "once the valve is at its minimum, the pressure rises" {
  room = lone_room(83.46)
  expect room.valve == :at_minimum and room.supply == 100 and is_near(room.pressure, 4)
  expect is_near(lone_room(100).pressure, 0)
}

// Checks a solution against the physics, with none of the solver's own code. Only one state meets
// these conditions. The errors have to be small enough that no register could show them.
fn expect_steady(rooms: [Ducts], openings: [Opening], solved: Airflow) {
  var surplus = List.filled_by(rooms.size, i => solved.rooms[i].supply - rooms[i].exhaust)
  for i, opening in openings {
    var drop = 0.0
    if opening.from is :room(room) {
      drop += solved.rooms[room].pressure
      surplus[room] -= solved.flows[i]
    }

    if opening.to is :room(room) {
      drop -= solved.rooms[room].pressure
      surplus[room] += solved.flows[i]
    }

    speed = min(drop.abs().sqrt(), drop.abs() / 0.001.sqrt())
    expect is_near(
      solved.flows[i],
      0.0827 * opening.area_cm2 * if drop < 0 { -speed } else { speed },
    )
  }

  for i, air in solved.rooms {
    expect surplus[i].abs() < 0.005
    expect rooms[i].min_supply <= air.supply <= rooms[i].max_supply
    if air.pressure < rooms[i].setpoint { expect air.supply == rooms[i].max_supply }
    if air.pressure > rooms[i].setpoint { expect air.supply == rooms[i].min_supply }
  }
}

// Draws a whole number under `limit`, with each order of magnitude about as likely as the next.
fn draw(edit rng: random.Rng, limit: F64) -> F64 { limit.pow(rng.float()).floor() - 1 }

fn draw_space(edit rng: random.Rng, room_count: Size) -> Space {
  choice = rng.below(room_count + 1)
  if choice == room_count { :outside } else { :room(choice) }
}

// Solves a random suite, and returns whether its pressures are in the registers' range. Beyond it
// the solver only has to finish, since such a state is refused.
fn try_suite(seed: u64, room_count: Size) -> Bool {
  var rng = random.new(seed), rooms = List<Ducts>(), openings = List<Opening>()
  most_flow = [4.0, 300.0, 32_000.0][rng.below(3)]
  most_pressure = [3.0, 50.0, 3_276.0][rng.below(3)]
  for room in 0..room_count {
    min_supply = draw(edit rng, most_flow)
    rooms.push(Ducts {
      setpoint: draw(edit rng, most_pressure) - draw(edit rng, most_pressure),
      min_supply,
      max_supply: min_supply + draw(edit rng, most_flow),
      exhaust: draw(edit rng, 2 * most_flow),
    })

    for _ in 0..=rng.below(3) {
      from = draw_space(edit rng, room)
      openings.push(Opening { from, to: :room(room), area_cm2: 1 + draw(edit rng, 131_070) })
    }
  }

  solved = solve(rooms, openings)
  if solved.rooms.any(room => room.pressure.abs() > 3_277) { return false }
  expect_steady(rooms, openings, solved)
  true
}

type RoomCount = Int where 0 <= it <= 12

test "any small suite settles to a steady state" (seed: u64, room_count: RoomCount) {
  _ = try_suite(seed, room_count)
}

test "suites of up to the largest size settle to a steady state" {
  in_range = List.filled_by(300, i => try_suite(u64(i), i % 100 + 1))
  expect in_range.count(is_in_range => is_in_range) > 50
}
