import shading { vec2 }

test "a carried moon follows the pointer, within limits, and orbits again when it's let go" {
  var session = Session(window)
  poured = session.world.ring.ledger().poured
  session.press_at(432, mimas_angle)
  session.point(2000, 0.5)
  expect session.orbits() == [farthest_orbit, 232]
  session.point(300, 0.6)
  session.frame(0.5)
  expect session.orbits() == [300, 232] and session.world.moons.all[0].angle.is_near(0.6, 0.001)
  session.let_go()
  session.frame(0.5)
  expect session.world.moons.all[0].angle > 0.61 and session.world.ring.ledger().poured == poured
}

test "a moon that's dropped on the planet is removed, but not one on the ring in front of it" {
  var session = Session(window)
  session.press_at(432, mimas_angle)
  session.point(170, 0.7)
  session.let_go()
  expect session.orbits() == [170, 232]
  session.press_at(170, 0.7)
  session.point(20, 0.0)
  session.let_go()
  expect session.orbits() == [232]
}

test "a moon that's caught by its edge doesn't jump" {
  var session = Session(window)
  session.press_at(450, mimas_angle)
  session.point(440, mimas_angle)
  expect session.orbits() == [422, 232]
}

test "a tap on the planet doesn't remove a moon that's hidden behind it" {
  var session = Session(window)
  session.world.moons.change(:pan, moon => Moon { ..moon, angle: 0.25 })
  session.click_at(232, 0.25)
  expect session.orbits() == [432, 232]
}

test "a drag or a slider that comes late doesn't bring back a removed moon" {
  var session = Session(window)
  session.press_at(432, mimas_angle)
  session.send([:remove(:mimas)])
  session.point(300, 0.6)
  session.send([:set_orbit(:mimas, 400)])
  session.send([:set_mass(:mimas, 5)])
  session.frame(0.1)
  session.let_go()
  expect session.orbits() == [232]
}

test "a moon that's held by its edge can be put down on the ring in front of the planet" {
  var session = Session(window)
  above = session.pixel_of(session.world.moons.all[0]) - vec2(0, 20)
  session.send([:press(above)])
  on_ring = session.pixel_of(Moon { name: :mimas, orbit: 170, mass: 3, angle: 0.75 })
  session.send([:hover(on_ring - vec2(0, 20))])
  expect session.orbits() == [170, 232]
  session.let_go()
  expect session.orbits() == [170, 232]
}

test "a moon in front of the planet can be caught by its upper half" {
  var session = Session(window)
  session.world.moons.put(Moon { name: :pan, orbit: 145, mass: 5, angle: 0.75 })
  session.send([:press(session.pixel_of(session.world.moons.all[1]) - vec2(0, 10))])
  expect session.gesture() == some(:carry(:pan))
}

type Miss = Int where -18 <= it <= 18

// This is worked out afresh, for the slanted view.
fn is_behind_planet(moon: Moon) -> Bool {
  place = polar(F32(moon.orbit), F32(moon.angle))
  place.y < 0 and vec2(place.x, place.y / 2).length() < 133
}

test "a moon that's in sight is caught from any side, and removed by a drop" (
  orbit: moons.Orbit,
  grip: (Miss, Miss),
) {
  set_time_limit(5m)
  var session = Session(window)
  session.send([:remove(:mimas)])
  for degrees in 0..360 by 10 {
    moon = Moon { name: :pan, orbit, mass: 2, angle: F64(degrees) / 360.0 }
    if is_behind_planet(moon) { continue }
    session.world.moons.put(moon)
    pixel = session.pixel_of(moon) + vec2(F32(grip.0), F32(grip.1))
    session.send([:press(pixel)])
    expect session.gesture() == some(:carry(:pan))
    session.send([:hover(window / 2)])
    session.let_go()
    expect session.orbits().is_empty()
  }
}

// ## Keeping a moon

test "a tap that slips onto the planet leaves a moon in the sky, but a drag there removes it" {
  var session = Session(window)
  session.send([:press(vec2(592, 238)), :release])
  expect session.orbits() == [432, 232, 145]
  session.send([:press(vec2(592, 238))])
  session.send([:hover(vec2(590, 238))])
  session.let_go()
  expect session.orbits().size == 3

  session.send([:press(vec2(592, 238))])
  session.send([:hover(window / 2)])
  session.let_go()
  expect session.orbits() == [432, 232]
}

test "a move of 6 pixels toward the planet only moves a moon, and one of 7 removes it" {
  (left, orbit): (F32, Int?) = each((6, some(141)), (7, none))
  var session = Session(window)
  pixel = vec2(592, 238)
  session.send([:press(pixel), :release])
  expect session.world.moons.get(:janus)?.orbit == 145
  session.send([:press(pixel), :hover(pixel - vec2(left, 0)), :release])
  expect session.world.moons.get(:janus)?.orbit == orbit
}

type Nudge = Int where -6 <= it <= 6

// A slip is cut short if it would go over 6 pixels.
fn within_slack(slip: (Nudge, Nudge)) -> Vec2 {
  way = vec2(F32(slip.0), F32(slip.1))
  way.normalize_or_zero() * min(way.length(), 5.999)
}

test "no press that stays within 6 pixels removes a moon, wherever the moon is" (
  orbit: moons.Orbit,
  grip: (Miss, Miss),
  slips: [(Nudge, Nudge); 2],
  is_finger: Bool,
) {
  set_time_limit(5m)
  var session = Session(window)
  session.send([:remove(:mimas)])
  for degrees in 0..360 {
    moon = Moon { name: :pan, orbit, mass: 2, angle: F64(degrees) / 360.0 }
    session.world.moons.put(moon)
    pixel = session.pixel_of(moon) + vec2(F32(grip.0), F32(grip.1))
    if session.moon_near(pixel) is none { continue }
    session.send([if is_finger { :touch(pixel, 0.0) } else { :press(pixel) }])
    for slip in slips { session.send([:hover(pixel + within_slack(slip))]) }
    session.let_go()
    expect session.orbits().size == 1
  }
}

type Zoom = Int where 1 <= it <= 6
data Framing { zoom: Zoom, is_from_above: Bool, is_tall: Bool }

// Changes the window, the tilt and the zoom, and then pans a moon as near the middle as it will go.
fn Session.reframe(edit self, framing: Framing, around: Moon) {
  size = if framing.is_tall { vec2(390, 780) } else { window }
  @frame(2.0, settings: Settings { ..paused, is_from_above: framing.is_from_above }, size: size)
  @send([:zoom(@pixel_of(around), size / 2, F32(framing.zoom) / @viewpoint.zoom)])
}

fn Session.pan(self) -> Moon? { @world.moons.get(:pan) }

test "no change of view removes a held moon or moves it, even if the pointer then slips" (
  orbit: moons.Orbit,
  framings: (Framing, Framing),
  is_dragged: Bool,
  slip: (Nudge, Nudge)?,
) {
  set_time_limit(5m)
  var session = Session(window)
  session.send([:remove(:mimas)])
  for degrees in 0..360 by 5 {
    moon = Moon { name: :pan, orbit, mass: 2, angle: F64(degrees) / 360.0 }
    session.world.moons.put(moon)
    session.reframe(framings.0, moon)
    caught = session.pixel_of(moon)
    pointer = caught + vec2(if is_dragged { 20 } else { 0 }, 0)
    if session.camera.is_on_planet(caught) or session.camera.is_on_planet(pointer) { continue }
    session.send([:press(caught)])
    session.send([:hover(pointer)])
    held = session.pan() else never

    // A moon that's still under the pointer would follow a slip, as ever.
    session.reframe(framings.1, held)
    if slip is some(way) and (session.pixel_of(held) - pointer).length() > 40 {
      session.send([:hover(pointer + within_slack(way))])
    }

    session.let_go()
    expect session.pan() == held
  }
}

test "in any view, a moon is removed just if it's dragged onto the planet and is let go there" (
  framings: (Framing, Framing, Framing),
  is_reframed_again: Bool,
) {
  set_time_limit(5m)
  var session = Session(window)
  session.send([:remove(:mimas)])
  moon = Moon { name: :pan, orbit: 400, mass: 2, angle: 0.5 }
  for radius in 0..300 by 7 {
    session.world.moons.put(moon)
    session.reframe(framings.0, moon)
    session.send([:press(session.pixel_of(moon))])

    // The moon is dragged to the far side, where the planet hides it or doesn't.
    session.reframe(framings.1, Moon { ..moon, orbit: 200, angle: 0.25 })
    session.send([:hover(vec2(-50, -50))])
    session.point(F32(radius), 0.25)
    was_hidden = F32(radius) * session.camera.squash < 128
    if is_reframed_again {
      session.reframe(framings.2, Moon { ..moon, orbit: 140, angle: 0.25 })
    }

    is_hidden = F32(radius) * session.camera.squash < 128
    session.let_go()
    if was_hidden and is_hidden and session.camera.is_on_planet(session.pointer else never) {
      expect session.pan() is none
    } else {
      expect session.pan()?.orbit == radius.clamp(140, 520)
    }
  }
}
