const drop = Splash { ice: :rose, radius: 260.5, angle: 0.3, spread: 10.0, depth: 1.0 }

test "a splash lands where it's aimed, wherever the lane has turned to" {
  time = each(0.0, 77.0)
  var ring = Ring()
  drop.land(edit ring, time)
  expect ring.depth(cell(100, orbit.sector_at(100, 0.3, time))) == usual_depth
  expect ring.depth(cell(100, orbit.sector_at(100, 0.32, time))) == 0
  expect ring.lane_grains(:rose, 91) > 0 and ring.lane_grains(:rose, 109) > 0
  expect ring.lane_grains(:rose, 90) == 0 and ring.lane_grains(:rose, 110) == 0
  expect ring.layers[Int(Ice.rose)].poured == ring.ledger().poured
}

test "a pile stops at the brim" {
  var ring = Ring()
  for _ in 0..9 { drop.land(edit ring, 0.0) }
  expect ring.layers[Int(Ice.rose)].cells.max() == 350_000
}

test "ice that misses the ring isn't counted" {
  var ring = Ring()
  Splash { ..drop, radius: each(0.0, 149.0, 363.0, 9999.0) }.land(edit ring, 0.0)
  expect ring.ledger().poured == 0
}
