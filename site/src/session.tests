// The tests of the session's parts share the helpers here.
import shading { vec2 }
import ./controls { Pace }

const window = vec2(960, 600)
const paused = Settings { pace: :paused }

// Where Mimas is when a session begins.
const mimas_angle: F32 = 0.98702

// A pixel in the window, or up to 200 beyond it.
type Across = Int where -200 <= it <= 1160
type Down = Int where -200 <= it <= 800

// ## Driving a session

fn Session.send(edit self, commands: [Command], settings: Settings = Settings {}) {
  for command in commands { @obey(command, settings) }
}

// This is a frame as the page runs one. The page's clock is the session's, in milliseconds.
fn Session.frame(edit self, seconds: F64, settings: Settings = Settings {}, size: Vec2 = window) {
  @obey(:tick((@clock + seconds) * 1000.0), settings)
  @advance(seconds, size, settings)
}

fn Session.pixel_at(self, radius: F32, angle: F32) -> Vec2 {
  @camera.to_window(@camera.project(polar(radius, angle)))
}

fn Session.point(edit self, radius: F32, angle: F32, settings: Settings = Settings {}) {
  @obey(:hover(@pixel_at(radius, angle)), settings)
}

fn Session.press_at(edit self, radius: F32, angle: F32, settings: Settings = Settings {}) {
  @point(radius, angle, settings: settings)
  @obey(:press(@pixel_at(radius, angle)), settings)
}

fn Session.let_go(edit self, settings: Settings = Settings {}) { @obey(:release, settings) }

fn Session.click_at(edit self, radius: F32, angle: F32, settings: Settings = Settings {}) {
  @press_at(radius, angle, settings: settings)
  @let_go(settings: settings)
}

// A pressed pointer moves, as the page reports it, and then a frame of 0.06 seconds may come.
fn Session.drag_to(edit self, to: Vec2, has_frame: Bool, settings: Settings) {
  from = @pointer else window / 2
  @obey(:hover(to), settings)
  if from != to { @obey(:drag(from, to), settings) }
  if has_frame { @frame(0.06, settings: settings) }
}

// ## Reading a session

fn Session.orbits(self) -> List<Int> { @world.moons.all.map(moon => Int(moon.orbit)) }

fn Session.poured(self, ice: Ice) -> Int { @world.ring.layers[Int(ice)].poured }

// ## Tests

test "pressing on the ring pours the chosen ice until the release" {
  var session = Session(window)
  (rose, aqua, settings) = (session.poured(:rose), session.poured(:aqua), Settings { ice: :rose })
  session.press_at(300, 0.4, settings: settings)
  tapped = session.poured(:rose)
  session.frame(0.1, settings: settings)
  held = session.poured(:rose)
  session.let_go()
  session.frame(0.1, settings: settings)
  expect rose < tapped < held == session.poured(:rose) and session.poured(:aqua) == aqua
}

test "a quick stroke leaves ice in every lane that it crosses" {
  var session = Session(window)
  session.send([:empty])
  session.press_at(170, 0.4)
  session.point(340, 0.4)
  session.frame(0.01)
  expect session.world.ring.lane_grains(:aqua, each(10, 47, 90, 133, 180)) > 100_000
}

test "a carried moon follows the pointer, within limits, and orbits again when it's let go" {
  var session = Session(window)
  poured = session.world.ring.ledger().poured
  session.press_at(432, mimas_angle)
  session.point(2000, 0.5)
  expect session.orbits() == [farthest_orbit, 232]
  session.point(300, 0.6)
  session.frame(0.5)
  expect session.orbits() == [300, 232] and session.world.moons.all[0].angle.is_near(0.6, 0.001)
  session.let_go()
  session.frame(0.5)
  expect session.world.moons.all[0].angle > 0.61 and session.world.ring.ledger().poured == poured
}

test "a moon that's dropped on the planet is removed, but not one on the ring in front of it" {
  var session = Session(window)
  session.press_at(432, mimas_angle)
  session.point(170, 0.7)
  session.let_go()
  expect session.orbits() == [170, 232]
  session.press_at(170, 0.7)
  session.point(20, 0.0)
  session.let_go()
  expect session.orbits() == [232]
}

test "a tap beyond the ring places a moon, while there are names left" {
  var session = Session(window)
  session.click_at(900, 0.3)
  for k in 1..=5 { session.click_at(400 + F32(k), F32(k) * 0.15) }

  expect session.orbits() == [432, 232, 401, 402, 403, 404]
}

test "a drag beyond the ring slides a zoomed view, and places no moon" {
  var session = Session(window)
  session.send([:zoom(window / 2, window / 2, 1.2)])
  session.press_at(420, 0.3)
  session.send([:drag(vec2(300, 90), vec2(330, 100))])
  session.let_go()
  expect (session.camera.center - vec2(510, 310)).length() < 0.01
  expect session.orbits() == [432, 232]
}

test "the pace sets how fast time passes, and ice can be poured while it stands still" {
  (pace, passed) = each((Pace.paused, 0.0), (Pace.normal, 0.1), (Pace.fast, 0.3))
  var session = Session(window)
  session.press_at(300, 0.4)
  (time, poured) = (session.world.time, session.poured(:aqua))
  session.frame(0.1, settings: Settings { pace })
  expect (session.world.time - time).is_near(passed, 1e-9) and session.poured(:aqua) > poured
}

test "a moon that's caught by its edge doesn't jump" {
  var session = Session(window)
  session.press_at(450, mimas_angle)
  session.point(440, mimas_angle)
  expect session.orbits() == [422, 232]
}

test "a tap on the planet doesn't remove a moon that's hidden behind it" {
  var session = Session(window)
  session.world.moons.change(:pan, moon => Moon { ..moon, angle: 0.25 })
  session.click_at(232, 0.25)
  expect session.orbits() == [432, 232]
}

test "a drag or a slider that comes late doesn't bring back a removed moon" {
  var session = Session(window)
  session.press_at(432, mimas_angle)
  session.send([:remove(:mimas)])
  session.point(300, 0.6)
  session.send([:set_orbit(:mimas, 400)])
  session.send([:set_mass(:mimas, 5)])
  session.frame(0.1)
  session.let_go()
  expect session.orbits() == [232]
}

test "emptying the ring begins a new account and keeps the moons, and starting over resets both" {
  var session = Session(window)
  session.send([:remove(:mimas)])
  session.send([:empty])
  expect session.world.ring.ledger() == ring.Ledger.empty() and session.orbits() == [232]
  session.send([:start_over])
  expect session.world.ring.ledger() == World().ring.ledger() and session.orbits() == [432, 232]
}

test "turning the comets off stops one that's already on its way" {
  set_time_limit(2m)
  var session = Session(window)
  session.frame(7.0)
  expect session.world.comet is not none
  session.send([:empty])
  session.frame(8.0, settings: Settings { has_comets: false })
  expect session.world.ring.ledger().poured == 0
}

test "a flick that ends between two frames is poured to its end" {
  var session = Session(window)
  session.send([:empty])
  session.press_at(170, 0.4)
  session.frame(0.01)
  session.point(340, 0.4)
  session.let_go()
  session.frame(0.01)
  expect session.world.ring.lane_grains(:aqua, 180) > 100_000
}

type RingRadius = Int where 160 <= it < 352

test "a stroke leaves ice wherever it went, however its moves fall among the frames" (
  start: RingRadius,
  moves: [(RingRadius, Bool); 4],
) {
  set_time_limit(5m)
  var session = Session(window)
  session.send([:empty])
  session.press_at(F32(start), 0.4)
  for (radius, has_frame) in moves {
    session.point(F32(radius), 0.4)
    if has_frame { session.frame(0.01, settings: paused) }
  }

  session.let_go()
  radii = moves.map(((radius, _)) => Int(radius)) + [Int(start)]
  for radius in (radii.min() else never)..=(radii.max() else never) {
    expect session.world.ring.lane_grains(:aqua, radius - 160) > 10_000
  }
}

test "a moon that's held by its edge can be put down on the ring in front of the planet" {
  var session = Session(window)
  above = session.pixel_of(session.world.moons.all[0]) - vec2(0, 20)
  session.send([:press(above)])
  on_ring = session.pixel_of(Moon { name: :mimas, orbit: 170, mass: 3, angle: 0.75 })
  session.send([:hover(on_ring - vec2(0, 20))])
  expect session.orbits() == [170, 232]
  session.let_go()
  expect session.orbits() == [170, 232]
}

test "a moon in front of the planet can be caught by its upper half" {
  var session = Session(window)
  session.world.moons.put(Moon { name: :pan, orbit: 145, mass: 5, angle: 0.75 })
  session.send([:press(session.pixel_of(session.world.moons.all[1]) - vec2(0, 10))])
  expect session.gesture == some(:carry(:pan))
}

type Grip = Int where -18 <= it <= 18
type Slip = Int where -2 <= it <= 2

// This is worked out afresh, for the slanted view.
fn is_behind_planet(moon: Moon) -> Bool {
  place = polar(F32(moon.orbit), F32(moon.angle))
  place.y < 0 and vec2(place.x, place.y / 2).length() < 133
}

test "a moon that's in sight is caught from any side, and removed by a drop but not a shaky tap" (
  orbit: moons.Orbit,
  grip: (Grip, Grip),
  slip: (Slip, Slip),
) {
  set_time_limit(5m)
  var session = Session(window)
  session.send([:remove(:mimas)])
  for degrees in 0..360 by 10 {
    moon = Moon { name: :pan, orbit, mass: 2, angle: F64(degrees) / 360.0 }
    if is_behind_planet(moon) { continue }
    session.world.moons.put(moon)
    pixel = session.pixel_of(moon) + vec2(F32(grip.0), F32(grip.1))
    session.send([:press(pixel)])
    expect session.gesture == some(:carry(:pan))
    session.send([:hover(pixel + vec2(F32(slip.0), F32(slip.1)))])
    session.let_go()
    expect session.orbits().size == 1

    session.world.moons.put(moon)
    session.send([:press(pixel)])
    session.send([:hover(window / 2)])
    session.let_go()
    expect session.orbits().is_empty()
  }
}

type Degrees = Int where 0 <= it < 360

// The ring is empty, and the moons are well out of the way.
fn with_distant_moons(count: Int) -> Session {
  var session = Session(window)
  session.send([:empty])
  for name in [Name.mimas, :pan, :janus, :atlas, :rhea, :dione][..count] {
    session.world.moons.put(Moon { name, orbit: farthest_orbit, mass: 1, angle: 0.0 })
  }

  session
}

test "at any radius a tap does what's offered: it pours on the ring, and places a moon beside it" (
  degrees: Degrees,
  is_sky_full: Bool,
) {
  set_time_limit(10m)
  var session = with_distant_moons(if is_sky_full { 6 } else { 2 })
  (angle, orbits) = (F64(degrees) / 360.0, session.orbits())
  for whole in 0..400 {
    radius = F32(whole) + 0.25
    place = polar(radius, F32(angle))
    is_hidden = radius < 128 or (place.y <= 0 and vec2(place.x, place.y / 2).length() < 128)
    is_ring = not is_hidden and 152 <= radius <= 360
    gets_moon = not is_hidden and not is_ring and not is_sky_full

    poured = session.poured(:aqua)
    session.point(radius, F32(angle))
    offer = session.intent(Settings {})
    session.click_at(radius, F32(angle))
    expect (offer is :pour) == (session.poured(:aqua) > poured) and (offer is :pour) == is_ring
    expect (offer is :place_moon) == gets_moon
    expect session.orbits() == if gets_moon { orbits + [max(whole, 140)] } else { orbits }

    if gets_moon { session.send([:remove(:janus)]) }
    if is_ring { session.send([:empty]) }
  }
}

test "a drag from between the planet and the ring pans, and a stroke from the ring may cross there" {
  var session = with_distant_moons(each(2, 6))
  orbits = session.orbits()
  session.send([:zoom(window / 2, window / 2, 1.2)])
  session.press_at(145, 0.5)
  session.send([:drag(vec2(300, 330), vec2(330, 340))])
  session.let_go()
  expect (session.camera.center - vec2(510, 310)).length() < 0.01 and session.poured(:aqua) == 0

  session.press_at(170, 0.5)
  session.point(145, 0.5)
  session.frame(0.01)
  session.point(300, 0.6)
  session.let_go()
  expect session.world.ring.lane_grains(:aqua, 140) > 100_000 and session.orbits() == orbits
}

// ## Fingers

test "a finger pours once a fifth of a second has passed, and the mouse at once" {
  var session = Session(window)
  session.send([:empty])
  session.send([:touch(session.pixel_at(250, 0.5), 1000.0)])
  session.send([:tick(1200.0)])
  expect session.poured(:aqua) == 0 and not session.is_pouring()
  session.send([:tick(1201.0)])
  poured = session.poured(:aqua)
  expect poured > 0 and session.is_pouring()

  // A second finger that comes now ends the stroke, and takes nothing back.
  session.send([:leave])
  session.frame(0.1)
  expect session.poured(:aqua) == poured
  session.press_at(300, 0.5)
  expect session.poured(:aqua) > poured
}

test "a finger catches the moon that it landed on, however far that has gone while it waited" {
  fast = Settings { pace: :fast }
  var session = Session(window)
  session.world.moons.put(Moon { name: :pan, orbit: 140, mass: 2, angle: 0.7 })
  landed = session.pixel_at(140, 0.7)
  session.send([:touch(landed, 0.0)], settings: fast)
  session.frame(0.19, settings: fast)
  expect (session.pixel_of(session.world.moons.all[1]) - landed).length() > 45
  session.frame(0.1, settings: fast)
  expect (session.pixel_of(session.world.moons.all[1]) - landed).length() < 0.1
  session.point(300, 0.6)
  expect session.orbits() == [432, 300]
}

type Place = ring | outer_edge | mimas | pan | sky | inside_ring | planet

table spot(place: Place) -> (F32, F32) {
  :ring        => (250, 0.4)
  :outer_edge  => (355, 0.6)
  :mimas       => (440, mimas_angle)
  :pan         => (232, 0.76)
  :sky         => (420, 0.3)
  :inside_ring => (145, 0.5)
  :planet      => (20, 0.0)
}

// Where the pointer goes, and whether a frame then comes.
type Moves = List<(Place, Bool)> where it.size <= 6

fn Session.pixel_for(self, place: Place) -> Vec2 { @pixel_at(spot(place).0, spot(place).1) }

fn Session.visit(edit self, moves: [(Place, Bool)], settings: Settings) {
  for (place, has_frame) in moves { @drag_to(@pixel_for(place), has_frame, settings) }
}

fn expect_same_world(a: Session, b: Session) {
  expect a.world.ring == b.world.ring and a.orbits() == b.orbits()
  for k, moon in a.world.moons.all {
    expect moon.angle.is_near(b.world.moons.all[k].angle, 0.0001)
  }
}

test "a lone finger does just what the mouse would, to the grain" (moves: Moves) {
  set_time_limit(10m)
  first = Session(window)
  for start in Place.all {
    var mouse = copy first, finger = copy first
    mouse.send([:press(first.pixel_for(start))])
    finger.send([:touch(first.pixel_for(start), 0.0)])
    mouse.visit(moves, paused)
    finger.visit(moves, paused)
    mouse.let_go()
    finger.let_go()
    expect_same_world(finger, mouse)
  }
}

test "a world that's pinched as it runs goes on just as one that's left alone" (
  before: [(Place, Bool); 3],
  after: [(Place, Bool); 2],
) {
  set_time_limit(10m)
  first = Session(window)
  var untouched = copy first
  for _ in 0..before.count(move => move.1) + after.count(move => move.1) { untouched.frame(0.06) }

  for start in Place.all {
    var pinched = copy first
    pinched.send([:touch(first.pixel_for(start), 0.0)])
    pinched.visit(before, Settings {})
    pinched.send([:leave])
    pinched.send([:zoom(window / 2, window / 2, 2)])
    pinched.let_go()
    pinched.visit(after, Settings {})
    pinched.let_go()
    expect_same_world(pinched, untouched)
  }
}

// ## Keeping a moon

test "a tap that slips onto the planet leaves a moon in the sky, but a drag there removes it" {
  var session = Session(window)
  session.send([:press(vec2(592, 238)), :release])
  expect session.orbits() == [432, 232, 145]
  session.send([:press(vec2(592, 238))])
  session.send([:hover(vec2(590, 238))])
  session.let_go()
  expect session.orbits().size == 3

  session.send([:press(vec2(592, 238))])
  session.send([:hover(window / 2)])
  session.let_go()
  expect session.orbits() == [432, 232]
}

type Nudge = Int where -6 <= it <= 6

// A slip is cut short if it would go over 6 pixels.
fn within_slack(slip: (Nudge, Nudge)) -> Vec2 {
  way = vec2(F32(slip.0), F32(slip.1))
  way.normalize_or_zero() * min(way.length(), 5.999)
}

test "no press that stays within 6 pixels removes a moon, wherever the moon is" (
  orbit: moons.Orbit,
  grip: (Grip, Grip),
  slips: [(Nudge, Nudge); 2],
  is_finger: Bool,
) {
  set_time_limit(5m)
  var session = Session(window)
  session.send([:remove(:mimas)])
  for degrees in 0..360 {
    moon = Moon { name: :pan, orbit, mass: 2, angle: F64(degrees) / 360.0 }
    session.world.moons.put(moon)
    pixel = session.pixel_of(moon) + vec2(F32(grip.0), F32(grip.1))
    if session.moon_near(pixel) is none { continue }
    session.send([if is_finger { :touch(pixel, 0.0) } else { :press(pixel) }])
    for slip in slips { session.send([:hover(pixel + within_slack(slip))]) }
    session.let_go()
    expect session.orbits().size == 1
  }
}

type Zoom = Int where 1 <= it <= 6
data Framing { zoom: Zoom, is_from_above: Bool, is_tall: Bool }

// Changes the window, the tilt and the zoom, and then pans a moon as near the middle as it will go.
fn Session.reframe(edit self, framing: Framing, around: Moon) {
  size = if framing.is_tall { vec2(390, 780) } else { window }
  @frame(2.0, settings: Settings { ..paused, is_from_above: framing.is_from_above }, size: size)
  @send([:zoom(@pixel_of(around), size / 2, F32(framing.zoom) / @viewpoint.zoom)])
}

fn Session.pan(self) -> Moon? { @world.moons.get(:pan) }

test "no change of view removes a held moon or moves it, even if the pointer then slips" (
  orbit: moons.Orbit,
  framings: (Framing, Framing),
  is_dragged: Bool,
  slip: (Nudge, Nudge)?,
) {
  set_time_limit(5m)
  var session = Session(window)
  session.send([:remove(:mimas)])
  for degrees in 0..360 by 5 {
    moon = Moon { name: :pan, orbit, mass: 2, angle: F64(degrees) / 360.0 }
    session.world.moons.put(moon)
    session.reframe(framings.0, moon)
    caught = session.pixel_of(moon)
    pointer = caught + vec2(if is_dragged { 20 } else { 0 }, 0)
    if session.is_on_planet(caught) or session.is_on_planet(pointer) { continue }
    session.send([:press(caught)])
    session.send([:hover(pointer)])
    held = session.pan() else never

    // A moon that's still under the pointer would follow a slip, as ever.
    session.reframe(framings.1, held)
    if slip is some(way) and (session.pixel_of(held) - pointer).length() > 40 {
      session.send([:hover(pointer + within_slack(way))])
    }

    session.let_go()
    expect session.pan() == held
  }
}

test "in any view, a moon is removed just if it's dragged onto the planet and is let go there" (
  framings: (Framing, Framing, Framing),
  is_reframed_again: Bool,
) {
  set_time_limit(5m)
  var session = Session(window)
  session.send([:remove(:mimas)])
  moon = Moon { name: :pan, orbit: 400, mass: 2, angle: 0.5 }
  for radius in 0..300 by 7 {
    session.world.moons.put(moon)
    session.reframe(framings.0, moon)
    session.send([:press(session.pixel_of(moon))])

    // The moon is dragged to the far side, where the planet hides it or doesn't.
    session.reframe(framings.1, Moon { ..moon, orbit: 200, angle: 0.25 })
    session.send([:hover(vec2(-50, -50))])
    session.point(F32(radius), 0.25)
    was_hidden = F32(radius) * session.camera.squash < 128
    if is_reframed_again {
      session.reframe(framings.2, Moon { ..moon, orbit: 140, angle: 0.25 })
    }

    is_hidden = F32(radius) * session.camera.squash < 128
    session.let_go()
    if was_hidden and is_hidden and session.is_on_planet(session.pointer else never) {
      expect session.pan() is none
    } else {
      expect session.pan()?.orbit == radius.clamp(140, 520)
    }
  }
}
