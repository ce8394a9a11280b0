// Solves a network of rooms in which each flow is proportional to a difference in pressure.
import ./suite { Space }

// Either a room's pressure is known, or else the net flow that its ducts bring in.
pub type Known = pressure(F64) | inflow(F64)

pub data Link { from: Space, to: Space, conductance: F64 }

// One room's balance of air, in terms of the pressures that are still unknown.
type Balance {
  to_rooms: List<F64>,  // The conductance to each room whose pressure is unknown.
  to_known: F64 = 0,    // The total conductance to the other spaces.
  inflow: F64 = 0,      // What would come in if every unknown pressure were 0.
}

// Returns each room's pressure. Every room needs a chain of links to a known pressure, such as the
// outside's, which is 0.
//
// Rounding errors add up over hundreds of equal doors, enough to keep the air from balancing. So
// this solves a second time, for how far off its first answer is.
pub fn pressures(rooms: [Known], links: [Link]) -> List<F64> {
  estimates = solve(rooms, links)
  corrections = solve(left_over(rooms, links, estimates), links)
  List.filled_by(rooms.size, i => estimates[i] + corrections[i])
}

// Returns the part of each room's inflow that these estimates don't account for.
fn left_over(rooms: [Known], links: [Link], estimates: [F64]) -> List<Known> {
  var left = rooms.map(known => if known is :pressure(_) { Known.pressure(0) } else { known })
  for link in links {
    flow = link.conductance * (pressure_in(link.from, estimates) - pressure_in(link.to, estimates))
    if link.from is :room(room) and edit left[room] is :inflow(inflow) { inflow -= flow }
    if link.to is :room(room) and edit left[room] is :inflow(inflow) { inflow += flow }
  }

  left
}

pub fn pressure_in(space: Space, room_pressures: [F64]) -> F64 {
  match space {
    :outside => 0
    :room(room) => room_pressures[room]
  }
}

// This is Gaussian elimination, arranged so that conductances are added and never subtracted. That
// keeps it accurate where an open door conducts millions of times more than a crack.
fn solve(rooms: [Known], links: [Link]) -> List<F64> {
  var balances = List.filled(rooms.size, Balance { to_rooms: List.filled(rooms.size, 0.0) })
  for link in links {
    if link.from is :room(room) { balances[room].connect(link.to, link.conductance, rooms) }
    if link.to is :room(room) { balances[room].connect(link.from, link.conductance, rooms) }
  }

  for room, known in rooms {
    :inflow(inflow) = known else continue
    balances[room].inflow += inflow
    eliminate(room, balances[room], edit balances[room + 1..])
  }

  var solved = List.filled(rooms.size, 0.0)
  for room, known in reverse rooms {
    solved[room] = match known {
      :pressure(pressure) => pressure
      :inflow(_) => balances[room].pressure(room, solved)
    }
  }

  solved
}

fn Balance.connect(edit self, neighbor: Space, conductance: F64, rooms: [Known]) {
  match neighbor {
    :outside => @to_known += conductance
    :room(room) => match rooms[room] {
      :inflow(_) => @to_rooms[room] += conductance
      :pressure(pressure) => {
        @to_known += conductance
        @inflow += conductance * pressure
      }
    }
  }
}

// Takes a room out of the later rooms' balances, by linking its neighbors directly to each other.
fn eliminate(room: Size, balance: Balance, edit later: [Balance]) {
  total = balance.total_conductance(room)
  for offset, conductance in balance.to_rooms[room + 1..] {
    if conductance == 0 { continue }

    share = conductance / total
    edit neighbor = later[offset]
    neighbor.to_known += share * balance.to_known
    neighbor.inflow += share * balance.inflow
    for other in room + 1..balance.to_rooms.size {
      neighbor.to_rooms[other] += share * balance.to_rooms[other]
    }
  }
}

// This leaves out the earlier rooms, which have been eliminated.
fn Balance.total_conductance(self, room: Size) -> F64 { @to_known + @to_rooms[room + 1..].sum() }

// Returns this room's pressure, once those of all the later rooms are solved.
fn Balance.pressure(self, room: Size, solved: [F64]) -> F64 {
  var inflow = @inflow
  for other in room + 1..solved.size { inflow += @to_rooms[other] * solved[other] }
  inflow / @total_conductance(room)
}

// Finds each room's easiest chain of links to the outside, and returns the resistance of the
// hardest of those chains.
pub fn greatest_resistance(room_count: Size, links: [Link]) -> F64 {
  var resistances = List.filled(room_count, F64.infinity())
  loop {
    before = copy resistances
    for link in links {
      shorten(edit resistances, link.from, link.to, link.conductance)
      shorten(edit resistances, link.to, link.from, link.conductance)
    }

    if resistances == before { return resistances.max() else 0 }
  }
}

// Lowers a room's resistance to the outside, if the way through this neighbor is easier.
fn shorten(edit resistances: [F64], space: Space, neighbor: Space, conductance: F64) {
  :room(room) = space else return
  onward = if neighbor is :room(other) { resistances[other] } else { 0.0 }
  through = 1 / conductance + onward
  if through < resistances[room] { resistances[room] = through }
}
