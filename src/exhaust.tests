// Each millimeter of this hood's sash needs half a liter a second.
const sample = Hood {
  name: "hood",
  room: 0,
  width_mm: 1_000,
  max_sash_mm: 600,
  face_velocity: 0.5,
  min_exhaust: 50,
}

fn drawn(capacity: LitersPerSecond, sashes: [(SashHeight, Bool)]) -> List<LitersPerSecond> {
  controls = sashes.map(((sash_mm, is_in_use)) => HoodControls { sash_mm, is_in_use })
  share(capacity, List.filled(sashes.size, sample), controls).map(flow => flow.drawn)
}

test "a hood needs its minimum, or what its opening takes, rounded up" {
  expect needed_exhaust(sample, each(0, 100)) == 50
  expect needed_exhaust(sample, each(101, 102)) == 51
  expect needed_exhaust(Hood { ..sample, width_mm: 10_000, face_velocity: 2 }, 3_000) == 60_000
}

test "hoods in use come first, and then those that were described first" {
  sashes: List<(SashHeight, Bool)> = [(600, false), (400, true), (0, false), (400, true)]
  expect drawn(751, sashes) == [300, 200, 50, 200]
  expect drawn(749, sashes) == [300, 200, 49, 200]
  expect drawn(401, sashes) == [1, 200, 0, 200]
  expect drawn(399, sashes) == [0, 200, 0, 199]
  expect drawn(0, sashes) == [0, 0, 0, 0]
  expect drawn(100, []).is_empty()
}
