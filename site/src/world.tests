test "the ring takes the same steps however the time is cut into frames" {
  var smooth = World(), jerky = World()
  for _ in 0..64 { smooth.advance(1.0 / 64.0) }
  jerky.advance(0.3)
  jerky.advance(0.7)
  smooth.advance(0.01)
  jerky.advance(0.01)
  expect smooth.time.is_near(4.01, 1e-9) and jerky.time.is_near(4.01, 1e-9)
  expect smooth.ring.ledger() == jerky.ring.ledger()
  expect smooth.ring.ledger() != World().ring.ledger()
}
