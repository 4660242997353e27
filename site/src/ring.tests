import ./moons { Moon, Name, Orbit }
import ./resonance { Ratio }

fn band(edit ring: Ring, ice: Ice, from: Lane, to: Lane) {
  for lane in from..=to {
    for sector in 0..sector_count { ring.pour(ice, lane, sector, usual_depth) }
  }
}

fn Ring.step_all(edit self, moons: Moons, time: F64) {
  for zone in 0..zone_count { @step(zone, moons, time) }
}

fn run(edit ring: Ring, seconds: u8, moons: Moons = Moons()) {
  var moving = copy moons
  for tick in 0..Int(seconds) * steps_per_second {
    ring.step_all(moving, F64(tick) / steps_per_second)
    moving.advance(1.0 / steps_per_second)
  }
}

// A lane's ice of one color, as a percentage of the usual depth.
fn percent(ring: Ring, ice: Ice, lane: Lane) -> Int {
  ring.lane_grains(ice, lane) * 100 / (usual_depth * sector_count)
}

test "a band spreads both ways, and keeps a sharp edge" {
  var ring = Ring()
  band(edit ring, :amber, 80, 99)
  run(edit ring, 5)
  expect percent(ring, :amber, 78) > 10 and percent(ring, :amber, 101) > 10
  expect ring.lane_grains(:amber, 70) == 0 and ring.lane_grains(:amber, 109) == 0
  expect ring.ledger() == Ledger { poured: 512_000_000, in_ring: 512_000_000 }
}

test "bands that lie side by side keep their colors" {
  var ring = Ring()
  band(edit ring, :rose, 40, 89)
  band(edit ring, :aqua, 90, 139)
  run(edit ring, 5)
  expect percent(ring, :rose, 87) >= 99 and percent(ring, :aqua, 92) >= 99
  expect percent(ring, :rose, 90) > 0
}

test "ice that reaches an edge is lost there" {
  var inner = Ring(), outer = Ring()
  band(edit inner, :frost, 0, 3)
  band(edit outer, :frost, lane_count - 4, lane_count - 1)
  run(edit inner, 1)
  run(edit outer, 1)
  expect inner.ledger().fallen > 0 and inner.ledger().escaped == 0
  expect outer.ledger().escaped > 0 and outer.ledger().fallen == 0
}

test "ice spreads to the cell beside it, however far the lanes have slid" {
  (time, angle) = (500.0, 0.3)
  var ring = Ring()
  ring.pour(:frost, 50, orbit.sector_at(50, angle, time), usual_depth)
  ring.step_all(Moons(), time)
  for lane in [49, 51] {
    beside = orbit.sector_at(lane, angle, time)
    nearby = [beside - 1, beside, beside + 1].sum(sector => ring.depth(cell(lane, sector)))
    expect nearby == ring.lane_grains(:frost, lane) > 0
  }
}

// ## With moons

// Its 2:1 lane is 91, and its 3:2 lane is 145.
const mimas = Moon { name: :mimas, orbit: 400, mass: 3 }

fn sky(all: [Moon]) -> Moons {
  var moons = Moons()
  for moon in all { moons.put(moon) }
  moons
}

fn full_ring() -> Ring {
  var ring = Ring()
  band(edit ring, :frost, 0, lane_count - 1)
  ring
}

fn empty_lanes(ring: Ring, from: Lane, to: Lane) -> Int {
  List.filled_by(to - from, k => percent(ring, :frost, from + k)).count(share => share < 10)
}

test "a moon opens sharp gaps at its lanes, and collisions slowly fill them once it's gone" {
  set_time_limit(2m)
  var ring = full_ring()
  run(edit ring, 10, moons: sky([mimas]))
  expect percent(ring, :frost, 91) == 0 and percent(ring, :frost, 145) == 0
  expect percent(ring, :frost, 81) > 100 and percent(ring, :frost, 101) > 100

  run(edit ring, 1)
  expect percent(ring, :frost, 91) < 10
  run(edit ring, 30)
  expect percent(ring, :frost, 91) > 50
}

// Each orbit puts its ratio's gap in lane 70. They're 230.5 × (ice laps / moon laps)^(2/3).
const orbits_for_lane_70: List<(Ratio, Orbit)> = [
  (:three_to_one, 479),
  (:two_to_one, 366),
  (:five_to_three, 324),
  (:three_to_two, 302),
  (:four_to_three, 279),
  (:one_to_one, 230),
  (:three_to_four, 190),
  (:two_to_three, 176),
  (:one_to_two, 145),
]

test "every moon clears the lane of every ratio, alone or in a full sky" {
  set_time_limit(2m)
  (name, is_alone) = (Name.all[each(0..6)], each(true, false))
  others =
    Name.all.filter(other => not is_alone).map(other => Moon { name: other, orbit: 520, mass: 1 })
  expect orbits_for_lane_70.map(((ratio, _)) => ratio) == Ratio.all
  for (ratio, moon_orbit) in orbits_for_lane_70 {
    expect resonance.matching_lane(ratio, moon_orbit) == 70
    moons = sky(others + [Moon { name, orbit: moon_orbit, mass: 1 }])
    var ring = Ring()
    band(edit ring, :frost, 55, 85)
    ring.step(1, moons, 0.0)

    // The weakest push drives 6% of the lane's ice across each of its borders.
    expect percent(ring, :frost, 70) < 90
  }
}

test "a heavier moon opens a wider gap" {
  set_time_limit(2m)
  var light = full_ring(), heavy = full_ring()
  run(edit light, 8, moons: sky([Moon { ..mimas, mass: 1 }]))
  run(edit heavy, 8, moons: sky([Moon { ..mimas, mass: 5 }]))
  expect 0 < empty_lanes(light, 70, 110) * 2 < empty_lanes(heavy, 70, 110)
}

test "a removed moon's push ends at the very next step" {
  janus = Moon { name: :janus, orbit: 300, mass: 2 }
  var moons = sky([mimas, janus]), ring = full_ring()
  run(edit ring, 2, moons: moons)
  var never_there = copy ring, still_there = copy ring
  never_there.step_all(sky([janus]), 2.0)
  still_there.step_all(moons, 2.0)

  moons.remove(:mimas)
  ring.step_all(moons, 2.0)
  expect ring == never_there and ring != still_there
}

test "a wake has an arm for each lap of the ice" {
  set_time_limit(2m)
  for (lane, arms) in [(104, 2), (154, 3)] {
    var ring = full_ring()
    run(edit ring, 8, moons: sky([Moon { ..mimas, mass: 2 }]))
    depths = List.filled_by(sector_count, sector => ring.depth(cell(lane, sector)))
    mean = depths.sum() / sector_count

    // A crest is counted when the depth goes from well below the mean to well above it.
    clear = depths.filter(depth => (depth - mean).abs() > mean / 20).map(depth => depth > mean)
    rises = List.filled_by(clear.size, k => not clear[k] and clear[(k + 1) % clear.size])
    expect rises.count(is_rise => is_rise) == arms
  }
}

test "moons move ice about, but never make or destroy it" (all: List<Moon>) {
  set_time_limit(2m)
  var ring = Ring()
  band(edit ring, :rose, 0, 5)
  band(edit ring, :aqua, 186, 191)
  ring.step_all(sky(all), 7.0)
  ledger = ring.ledger()
  expect ledger.poured == 307_200_000 == ledger.in_ring + ledger.fallen + ledger.escaped
}

test "no border between zones holds ice back" {
  lane = each(47, 95, 143)
  var ring = Ring()
  band(edit ring, :frost, lane, lane + 1)
  run(edit ring, 3)
  (inside, outside) = (percent(ring, :frost, lane - 1), percent(ring, :frost, lane + 2))
  expect inside > 20 and (inside - outside).abs() <= 2
}

test "every border trades once in a round of the zones" {
  set_time_limit(2m)
  lane = each(0..lane_count)
  var ring = Ring()
  band(edit ring, :frost, lane, lane)
  ring.step_all(Moons(), 0.0)
  expect 80 <= percent(ring, :frost, lane) <= 82
}
