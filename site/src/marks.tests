import ./camera { Viewpoint }
import ./moons { Moon }
import ./world { World }

const slanted = Viewpoint {}.camera(vec2(960, 600))

test "each mark sits on its own gap, in view and clear of the others" (all: List<Moon>) {
  var moons = Moons()
  for moon in all { moons.put(moon) }
  marks = lay_out(moons, Ring(), slanted, [])
  for k, mark in marks {
    radius = slanted.unproject(slanted.from_window(mark.at)).length()
    expect radius.is_near(F32(inner_radius + mark.gap.lane) + 0.5, 1.5)
    expect 0 < mark.at.x < 960 and 0 < mark.at.y < 600 and not mark.is_open
    expect marks[..k].all(other => (other.at - mark.at).length() >= 10)
  }
}

test "a new moon's gaps are marked at once, but only count as open when they've cleared" {
  var world = World()
  world.moons = Moons()
  world.moons.put(Moon { name: :rhea, orbit: 470, mass: 4 })
  marks = lay_out(world.moons, world.ring, slanted, [])
  expect marks.map(mark => mark.label()) == ["Rhea 3:1", "Rhea 2:1", "Rhea 5:3"]
  expect not marks[1].is_open
  world.advance(6.0)
  expect lay_out(world.moons, world.ring, slanted, [])[1].is_open
}

type Zoom = Int where 1 <= it <= 6
type Side = Int where 300 <= it <= 2000

test "a mark stays on its gap and in view, however the view is zoomed, slid or tilted" (
  all: List<Moon>,
  zoom: Zoom,
  slide: (i8, i8),
  is_from_above: Bool,
  size: (Side, Side),
) {
  var moons = Moons()
  for moon in all { moons.put(moon) }
  window = vec2(F32(size.0), F32(size.1))
  focus = vec2(F32(slide.0), F32(slide.1)) * 2
  camera =
    Viewpoint { focus, zoom: F32(zoom), squash: if is_from_above { 1 } else { 0.5 } }.camera(window)
  for mark in lay_out(moons, Ring(), camera, []) {
    // Rounding to whole pixels moves a dot by up to 0.71 of one.
    slack = 0.72 / (camera.scale * camera.squash)
    radius = camera.unproject(camera.from_window(mark.at)).length()
    expect radius.is_near(F32(inner_radius + mark.gap.lane) + 0.5, slack)
    expect 0 < mark.at.x < window.x and 0 < mark.at.y < window.y
  }
}

test "all the gaps of six moons are marked when the whole ring is in view" {
  var moons = Moons()
  for _ in 0..6 { moons.add_next() }
  expect lay_out(moons, Ring(), slanted, []).map(mark => mark.gap) == resonance.gaps(moons)
}

test "a gap is open once it has under half the ice of its fuller bank" {
  (inner, middle, outer, expected) =
    each((100, 49, 0, true), (0, 49, 100, true), (100, 50, 100, false), (0, 0, 0, false))

  // Its 2:1 gap is in lane 91, and reaches 9 lanes. The lane and its banks are of different colors.
  gap = resonance.gaps_of(Moon { name: :mimas, orbit: 400, mass: 3 })[1]
  var ring = Ring()
  ring.pour(:frost, 82, 0, u32(inner))
  ring.pour(:rose, 91, 7, u32(middle))
  ring.pour(:aqua, 100, 255, u32(outer))
  expect is_open(gap, ring, ring.ledger().in_ring) == expected
}

test "a narrow gap that lies inside a wide one counts as open" {
  set_time_limit(2m)
  var world = World()
  world.moons.put(Moon { name: :janus, orbit: 207, mass: 5 })
  world.advance(15.0)
  mark = lay_out(world.moons, world.ring, slanted, [])[0]
  expect mark.label() == "Mimas 3:1" and ice_in_lane(mark.gap.lane, world.ring) < 25_600
  expect mark.is_open
}

type Width = Int where 1 <= it <= 120

test "a mark is open in a cleared band of any width, and not in the full ice around it" (
  all: List<Moon>,
  first: Lane,
  width: Width,
) {
  set_time_limit(2m)
  var moons = Moons(), ring = Ring()
  for moon in all { moons.put(moon) }
  for lane in 0..lane_count {
    ring.pour(:amber, lane, lane, if first <= lane < first + width { 8 } else { 100_000 })
  }

  for mark in lay_out(moons, ring, slanted, []) {
    expect mark.is_open == (first <= mark.gap.lane < first + width)
  }
}

test "a followed gap's label keeps its place in a full sky, and only its moon's others are left" {
  var moons = Moons()
  for _ in 0..6 { moons.add_next() }
  for mark in lay_out(moons, Ring(), slanted, []) {
    left = lay_out(moons, Ring(), slanted, [], pin: Pin { id: mark.gap.id(), angle: mark.angle })
    expect left.map(other => other.gap).sorted_by(gap => gap.lane)
      == resonance.gaps_of(mark.gap.moon)
    [followed] = left.filter(other => other.is_followed) else panic("just one is followed")
    expect followed.gap == mark.gap and followed.at == mark.at
  }
}
