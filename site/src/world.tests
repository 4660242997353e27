test "the ring takes the same steps however the time is cut into frames" {
  set_time_limit(2m)
  var smooth = World(), jerky = World()
  for _ in 0..64 { smooth.advance(1.0 / 64.0) }
  jerky.advance(0.3)
  jerky.advance(0.7)
  smooth.advance(0.01)
  jerky.advance(0.01)
  expect smooth.time.is_near(4.01, 1e-9) and jerky.time.is_near(4.01, 1e-9)
  expect smooth.ring.ledger() == jerky.ring.ledger()
  expect smooth.ring.ledger() != World().ring.ledger()
}

test "a comet's ice is counted as poured, and none comes when comets are turned off" {
  set_time_limit(3m)
  var world = World(), quiet = World()
  poured = world.ring.ledger().poured
  quiet.has_comets = false
  world.advance(10.0)
  expect world.comet is some(Comet { ice: :rose, .. })
  world.advance(8.0)
  quiet.advance(18.0)
  expect world.comet is none and world.ring.ledger().poured > poured + 30_000_000
  expect quiet.ring.ledger().poured == poured
}

test "no comet comes to a ring that has plenty of ice" {
  set_time_limit(2m)
  var world = World()
  for lane in 0..lane_count {
    for sector in 0..sector_count { world.ring.pour(:frost, lane, sector, usual_depth) }
  }

  world.advance(7.0)
  expect world.comet is none
}

test "once a moon is removed, the world goes on exactly as one that never had it" {
  set_time_limit(2m)
  (removed, kept) = each((Name.pan, Name.mimas), (Name.mimas, Name.pan))
  var world = World()
  var never_had_it = World {
    ring: world.ring,
    moons: Moons(),
    time: world.time,
    next_zone: world.next_zone,
    unstepped: world.unstepped,
  }

  never_had_it.moons.put(world.moons.get(kept) else never)
  var still_has_it = copy world
  world.moons.remove(removed)
  for _ in 0..8 {
    world.advance(0.03)
    never_had_it.advance(0.03)
    still_has_it.advance(0.03)
    expect world.ring == never_had_it.ring
  }

  expect world.ring != still_has_it.ring
}

test "every zone takes twelve steps in a second" {
  // The ice is even along each lane, so it spreads the same way whatever the time is.
  var world = World { ring: banded_ring(), moons: Moons() }
  var by_hand = copy world.ring
  for _ in 0..10 { world.advance(0.101) }
  for _ in 0..12 {
    for zone in 0..4 { by_hand.step(zone, Moons(), 0.0) }
  }

  expect world.ring == by_hand
}
