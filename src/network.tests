test "a room between two known pressures takes their weighted mean" {
  links = [
    Link { from: :outside, to: :room(0), conductance: 3 },
    Link { from: :room(0), to: :room(1), conductance: 1 },
  ]
  expect pressures([:inflow(0), :pressure(-20)], links) == [-5, -20]
}

test "a crack isn't lost beside a far larger opening" {
  links = [
    Link { from: :outside, to: :room(0), conductance: 1e-9 },
    Link { from: :room(0), to: :room(1), conductance: 1e9 },
  ]
  expect pressures([:inflow(0), :inflow(1e-9)], links).all(pressure => (pressure - 1).abs() < 1e-12)
}

test "the greatest resistance is that of the tightest room's easiest way out" {
  links = [
    Link { from: :room(2), to: :room(1), conductance: 0.25 },
    Link { from: :outside, to: :room(1), conductance: 0.125 },
    Link { from: :room(0), to: :room(1), conductance: 0.5 },
    Link { from: :room(0), to: :outside, conductance: 1 },
  ]
  expect greatest_resistance(3, links) == 4 + 2 + 1 and greatest_resistance(0, []) == 0
}

type RoomNumber = Int where 0 <= it < 6

test "each room passes on what its ducts bring in" (
  given: [(Bool, i8); 6],
  joins: List<(RoomNumber, RoomNumber, u8)>,
) {
  rooms: List<Known> = given.map(((is_fixed, value)) => if is_fixed {
    Known.pressure(F64(value))
  } else {
    Known.inflow(F64(value))
  })

  var links = List.filled_by(6, room => Link { from: :outside, to: :room(room), conductance: 1 })
  for (a, b, size) in joins {
    links.push(Link { from: :room(a), to: :room(b), conductance: F64(size) })
  }

  solved = pressures(rooms, links)
  var outflows = copy solved
  for (a, b, size) in joins {
    outflows[a] += F64(size) * (solved[a] - solved[b])
    outflows[b] += F64(size) * (solved[b] - solved[a])
  }

  for room, known in rooms {
    match known {
      :pressure(pressure) => expect solved[room] == pressure
      :inflow(inflow) => expect (outflows[room] - inflow).abs() < 1e-6
    }
  }
}
