test "a finger pours once a fifth of a second has passed, and the mouse at once" {
  var session = Session(window)
  session.send([:empty])
  session.send([:touch(session.pixel_at(250, 0.5), 1000.0)])
  session.send([:tick(1200.0)])
  expect session.poured(:aqua) == 0 and not session.is_pouring()
  session.send([:tick(1201.0)])
  poured = session.poured(:aqua)
  expect poured > 0 and session.is_pouring()

  // A second finger that comes now ends the stroke, and takes nothing back.
  session.send([:call_off])
  session.frame(0.1)
  expect session.poured(:aqua) == poured
  session.press_at(300, 0.5)
  expect session.poured(:aqua) > poured
}

test "a finger catches the moon that it landed on, however far that has gone while it waited" {
  fast = Settings { pace: :fast }
  var session = Session(window)
  session.world.moons.put(Moon { name: :pan, orbit: 140, mass: 2, angle: 0.7 })
  landed = session.pixel_at(140, 0.7)
  session.send([:touch(landed, 0.0)], settings: fast)
  session.frame(0.19, settings: fast)
  expect (session.pixel_of(session.world.moons.all[1]) - landed).length() > 45
  session.frame(0.1, settings: fast)
  expect (session.pixel_of(session.world.moons.all[1]) - landed).length() < 0.1
  session.point(300, 0.6)
  expect session.orbits() == [432, 300]
}

type Place = ring | outer_edge | mimas | pan | sky | inside_ring | planet

table spot(place: Place) -> (F32, F32) {
  :ring        => (250, 0.4)
  :outer_edge  => (355, 0.6)
  :mimas       => (440, mimas_angle)
  :pan         => (232, 0.76)
  :sky         => (420, 0.3)
  :inside_ring => (145, 0.5)
  :planet      => (20, 0.0)
}

// Where the pointer goes, and whether a frame then comes.
type Moves = List<(Place, Bool)> where it.size <= 6

fn Session.pixel_for(self, place: Place) -> Vec2 { @pixel_at(spot(place).0, spot(place).1) }

fn Session.visit(edit self, moves: [(Place, Bool)], settings: Settings) {
  for (place, has_frame) in moves { @drag_to(@pixel_for(place), has_frame, settings) }
}

fn expect_same_world(a: Session, b: Session) {
  expect a.world.ring == b.world.ring and a.orbits() == b.orbits()
  for k, moon in a.world.moons.all {
    expect moon.angle.is_near(b.world.moons.all[k].angle, 0.0001)
  }
}

test "a lone finger does just what the mouse would, to the grain" (moves: Moves) {
  set_time_limit(10m)
  first = Session(window)
  for start in Place.all {
    var mouse = copy first, finger = copy first
    mouse.send([:press(first.pixel_for(start))])
    finger.send([:touch(first.pixel_for(start), 0.0)])
    mouse.visit(moves, paused)
    finger.visit(moves, paused)
    mouse.let_go()
    finger.let_go()
    expect_same_world(finger, mouse)
  }
}

test "a world that's pinched as it runs goes on just as one that's left alone" (
  before: [(Place, Bool); 3],
  after: [(Place, Bool); 2],
) {
  set_time_limit(10m)
  first = Session(window)
  var untouched = copy first
  for _ in 0..before.count(move => move.1) + after.count(move => move.1) { untouched.frame(0.06) }

  for start in Place.all {
    var pinched = copy first
    pinched.send([:touch(first.pixel_for(start), 0.0)])
    pinched.visit(before, Settings {})
    pinched.send([:call_off])
    pinched.send([:zoom(window / 2, window / 2, 2)])
    pinched.let_go()
    pinched.visit(after, Settings {})
    pinched.let_go()
    expect_same_world(pinched, untouched)
  }
}
