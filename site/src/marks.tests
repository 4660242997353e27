import ./camera { Viewpoint }
import ./moons { Moon }
import ./world { World }

const slanted = Viewpoint {}.camera(vec2(960, 600))

test "each mark sits on its own gap, in view and clear of the others" (all: List<Moon>) {
  var moons = Moons()
  for moon in all { moons.put(moon) }
  marks = lay_out(moons, Ring(), slanted)
  for k, mark in marks {
    radius = slanted.unproject(slanted.from_window(mark.at)).length()
    expect radius.is_near(F32(inner_radius + mark.gap.lane) + 0.5, 1.5)
    expect 0 < mark.at.x < 960 and 0 < mark.at.y < 600 and not mark.is_open
    expect marks[..k].all(other => (other.at - mark.at).length() >= 10)
  }
}

test "a new moon's gaps are marked at once, but only count as open when they've cleared" {
  var world = World()
  world.moons = Moons()
  world.moons.put(Moon { name: :rhea, orbit: 470, mass: 4 })
  marks = lay_out(world.moons, world.ring, slanted)
  expect marks.map(mark => mark.label()) == ["Rhea 3:1", "Rhea 2:1", "Rhea 5:3"]
  expect not marks[1].is_open
  world.advance(6.0)
  expect lay_out(world.moons, world.ring, slanted)[1].is_open
}
