fn band(edit ring: Ring, ice: Ice, from: Lane, to: Lane) {
  for lane in from..=to {
    for sector in 0..sector_count { ring.pour(ice, lane, sector, usual_depth) }
  }
}

fn run(edit ring: Ring, seconds: u8) {
  for tick in 0..Int(seconds) * steps_per_second { ring.step(F64(tick) / steps_per_second) }
}

// A lane's ice of one color, as a percentage of the usual depth.
fn percent(ring: Ring, ice: Ice, lane: Lane) -> Int {
  ring.lane_grains(ice, lane) * 100 / (usual_depth * sector_count)
}

test "a band spreads both ways, and keeps a sharp edge" {
  var ring = Ring()
  band(edit ring, :amber, 80, 99)
  run(edit ring, 5)
  expect percent(ring, :amber, 78) > 10 and percent(ring, :amber, 101) > 10
  expect ring.lane_grains(:amber, 70) == 0 and ring.lane_grains(:amber, 109) == 0
  expect ring.ledger() == Ledger { poured: 512_000_000, in_ring: 512_000_000 }
}

test "bands that lie side by side keep their colors" {
  var ring = Ring()
  band(edit ring, :rose, 40, 89)
  band(edit ring, :aqua, 90, 139)
  run(edit ring, 5)
  expect percent(ring, :rose, 87) >= 99 and percent(ring, :aqua, 92) >= 99
  expect percent(ring, :rose, 90) > 0
}

test "ice that reaches an edge is lost there" {
  var inner = Ring(), outer = Ring()
  band(edit inner, :frost, 0, 3)
  band(edit outer, :frost, lane_count - 4, lane_count - 1)
  run(edit inner, 1)
  run(edit outer, 1)
  expect inner.ledger().fallen > 0 and inner.ledger().escaped == 0
  expect outer.ledger().escaped > 0 and outer.ledger().fallen == 0
}

test "ice spreads to the cell beside it, however far the lanes have slid" {
  (time, angle) = (500.0, 0.3)
  var ring = Ring()
  ring.pour(:frost, 50, orbit.sector_at(50, angle, time), usual_depth)
  ring.step(time)
  for lane in [49, 51] {
    beside = orbit.sector_at(lane, angle, time)
    nearby = [beside - 1, beside, beside + 1].sum(sector => ring.depth(cell(lane, sector)))
    expect nearby == ring.lane_grains(:frost, lane) > 0
  }
}
