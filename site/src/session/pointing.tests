import shading { vec2 }

test "a tap beyond the ring places a moon, while there are names left" {
  var session = Session(window)
  session.click_at(900, 0.3)
  for k in 1..=5 { session.click_at(400 + F32(k), F32(k) * 0.15) }

  expect session.orbits() == [432, 232, 401, 402, 403, 404]
}

test "a tap just beyond the farthest orbit places a moon there, and one farther out places none" {
  var session = Session(window)
  session.click_at(533, 0.75)
  expect session.orbits() == [432, 232]
  session.click_at(528, 0.75)
  janus = session.world.moons.get(:janus) else panic("no moon was placed")
  expect (janus.orbit, janus.mass) == (520, 3)
}

test "a drag beyond the ring slides a zoomed view, and places no moon" {
  var session = Session(window)
  session.send([:zoom(window / 2, window / 2, 1.2)])
  session.press_at(420, 0.3)
  session.send([:drag(vec2(300, 90), vec2(330, 100))])
  session.let_go()
  expect (session.camera.center - vec2(510, 310)).length() < 0.01
  expect session.orbits() == [432, 232]
}

type Degrees = Int where 0 <= it < 360

// The ring is empty, and the moons are well out of the way.
fn with_distant_moons(count: Int) -> Session {
  var session = Session(window)
  session.send([:empty])
  for name in [Name.mimas, :pan, :janus, :atlas, :rhea, :dione][..count] {
    session.world.moons.put(Moon { name, orbit: farthest_orbit, mass: 1, angle: 0.0 })
  }

  session
}

test "at any radius a tap does what's offered: it pours on the ring, and places a moon beside it" (
  degrees: Degrees,
  is_sky_full: Bool,
) {
  set_time_limit(10m)
  var session = with_distant_moons(if is_sky_full { 6 } else { 2 })
  (angle, orbits) = (F64(degrees) / 360.0, session.orbits())
  for whole in 0..400 {
    radius = F32(whole) + 0.25
    place = polar(radius, F32(angle))
    is_hidden = radius < 128 or (place.y <= 0 and vec2(place.x, place.y / 2).length() < 128)
    is_ring = not is_hidden and 152 <= radius <= 360
    gets_moon = not is_hidden and not is_ring and not is_sky_full

    poured = session.poured(:aqua)
    session.point(radius, F32(angle))
    offer = session.intent(Settings {})
    session.click_at(radius, F32(angle))
    expect (offer is :pour) == (session.poured(:aqua) > poured) and (offer is :pour) == is_ring
    expect (offer is :place_moon) == gets_moon
    expect session.orbits() == if gets_moon { orbits + [max(whole, 140)] } else { orbits }

    if gets_moon { session.send([:remove(:janus)]) }
    if is_ring { session.send([:empty]) }
  }
}

test "a drag from between the planet and the ring pans, and a stroke from the ring may cross there" {
  var session = with_distant_moons(each(2, 6))
  orbits = session.orbits()
  session.send([:zoom(window / 2, window / 2, 1.2)])
  session.press_at(145, 0.5)
  session.send([:drag(vec2(300, 330), vec2(330, 340))])
  session.let_go()
  expect (session.camera.center - vec2(510, 310)).length() < 0.01 and session.poured(:aqua) == 0

  session.press_at(170, 0.5)
  session.point(145, 0.5)
  session.frame(0.01)
  session.point(300, 0.6)
  session.let_go()
  expect session.world.ring.lane_grains(:aqua, 140) > 100_000 and session.orbits() == orbits
}

test "the broom is offered just where pouring is, and any other press is the same with either" {
  set_time_limit(2m)
  var session = Session(window)
  with_broom = Settings { has_broom: true }
  session.notice_labels(marks.lay_out(session.world.moons, session.world.ring, session.camera, []))
  for x in 0..960 by 8 {
    for y in 0..600 by 8 {
      session.send([:hover(vec2(F32(x), F32(y)))], settings: with_broom)
      with_color = session.intent(Settings { ice: :amber })
      expect session.intent(with_broom) == if with_color is :pour { :sweep } else { with_color }
    }
  }
}
