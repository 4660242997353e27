test "a moon that is put again moves, and one that is removed frees its name" {
  var moons = Moons()
  moons.put(Moon { name: :mimas, orbit: 400, mass: 3 })
  moons.put(Moon { name: :janus, orbit: 300, mass: 1 })
  moons.put(Moon { name: :mimas, orbit: 450, mass: 3 })
  expect moons.all.map(moon => moon.orbit) == [450, 300]
  expect moons.free_name() == some(:pan)
  moons.remove(:mimas)
  expect moons.get(:mimas) is none and moons.free_name() == some(:mimas)
}

test "the sky has room for six moons" {
  var moons = Moons()
  for name in Name.all { moons.put(Moon { name, orbit: 400, mass: 1 }) }
  expect moons.all.size == 6 and moons.free_name() is none
}

test "moons orbit unless they are held" {
  var moons = Moons()
  moons.put(Moon { name: :mimas, orbit: 256, mass: 1 })
  moons.put(Moon { name: :janus, orbit: 256, mass: 1 })
  moons.advance(6.0, held: :janus)
  expect moons.all.map(moon => moon.angle) == [0.25, 0.0]
}

test "a change reaches only its own moon, and none once that moon is gone" {
  var moons = Moons()
  for _ in 0..3 { moons.add_next() }
  moons.change(:janus, moon => Moon { ..moon, name: :pan, mass: 5 })
  moons.remove(:mimas)
  moons.change(:mimas, moon => Moon { ..moon, orbit: 300 })
  expect moons.all.map(moon => "{moon.name.title} {moon.orbit} {moon.mass}")
    == ["Janus 400 5", "Pan 232 2"]
}
