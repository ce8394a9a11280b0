// Each millimeter of this hood's sash needs half a liter a second.
const sample = Hood {
  room: 0,
  width_mm: 1_000,
  max_sash_mm: 600,
  face_velocity: 0.5,
  min_exhaust: 50,
}

fn drawn(capacity: LitersPerSecond, sashes: [(SashHeight, Bool)]) -> List<LitersPerSecond> {
  controls = sashes.map(((sash_mm, is_in_use)) => HoodControls { sash_mm, is_in_use })
  share(capacity, List.filled(sashes.size, sample), controls).map(flow => flow.drawn)
}

test "a hood needs its minimum, or what its opening takes, rounded up" {
  expect needed_exhaust(sample, each(0, 100)) == 50
  expect needed_exhaust(sample, each(101, 102)) == 51
  expect needed_exhaust(Hood { ..sample, width_mm: 10_000, face_velocity: 2 }, 3_000) == 60_000
}

test "hoods in use come first, and then those that were described first" {
  sashes: List<(SashHeight, Bool)> = [(600, false), (400, true), (0, false), (400, true)]
  expect drawn(751, sashes) == [300, 200, 50, 200]
  expect drawn(749, sashes) == [299, 200, 50, 200]
  expect drawn(499, sashes) == [50, 200, 49, 200]
  expect drawn(401, sashes) == [1, 200, 0, 200]
  expect drawn(399, sashes) == [0, 200, 0, 199]
  expect drawn(0, sashes) == [0, 0, 0, 0]
  expect drawn(100, []).is_empty()
}

test "each hood gets its minimum before its twin is topped up" {
  sashes = List<(SashHeight, Bool)>.filled(3, (400, each(false, true)))
  expect drawn(301, sashes) == [200, 51, 50]
  expect drawn(151, sashes) == [51, 50, 50]
  expect drawn(149, sashes) == [50, 50, 49]
  expect drawn(51, sashes) == [50, 1, 0]
}

test "a hood whose minimum is 0 takes nothing in the first round" {
  hoods = [Hood { ..sample, min_exhaust: 0 }, sample]
  controls = List.filled(2, HoodControls { sash_mm: 400, is_in_use: each(false, true) })
  expect share(50, hoods, controls).map(flow => flow.drawn) == [0, 50]
  expect share(51, hoods, controls).map(flow => flow.drawn) == [1, 50]
}
