import shading { vec2 }
import ../card { Card }
import ../controls { Pace }
import ../marks { lay_out }
import ../study { Tally }

fn followed(session: Session) -> Text { session.study?.id().label() else "nothing" }

fn next(edit session: Session) -> Text {
  session.send([:next_gap])
  followed(session)
}

// The first sky, with one of its ten gaps followed.
fn following(label: Str) -> Session {
  var session = Session(window)
  for _ in 0..10 {
    if next(edit session) == label { return session }
  }

  panic("the first sky has no such gap")
}

test "G goes outward through the gaps, and around again" {
  var session = Session(window)
  expect List.filled_by(11, _ => next(edit session)).join(", ")
    == "Pan 5:3, Pan 3:2, Pan 4:3, Mimas 3:1, Pan 1:1, Mimas 2:1, Pan 3:4, Pan 2:3, Mimas 5:3, "
      + "Mimas 3:2, Pan 5:3"
  session.send([:next_gap, :stop_following])
  expect followed(session) == "nothing" and next(edit session) == "Pan 5:3"
}

test "gaps in one lane go in the moon list's order" {
  var session = following("Mimas 2:1")
  session.send([:set_orbit(:pan, 272)])
  expect next(edit session) == "Pan 1:1"

  // Mimas goes to the end of the list.
  session.send([:remove(:mimas), :add_moon])
  expect next(edit session) == "Mimas 2:1" and next(edit session) == "Mimas 5:3"
}

test "following ends with its gap, and doesn't resume even if that's back within the frame" {
  commands: List<Command> = each(
    [:set_orbit(:mimas, 470), :set_orbit(:mimas, 432)],
    [:remove(:mimas), :add_moon],
    [:start_over],
  )
  var session = following("Mimas 3:2")
  for command in commands {
    session.send([command])
    expect followed(session) == "nothing"
  }

  session.frame(0.1)
  expect followed(session) == "nothing"
}

test "another moon's removal ends nothing, and with no gaps G does nothing" {
  var session = following("Pan 1:1")
  session.send([:remove(:mimas)])
  expect followed(session) == "Pan 1:1"
  session.send([:remove(:pan)])
  expect followed(session) == "nothing" and next(edit session) == "nothing"
}

// ## Time

fn pixel_of_mimas(session: Session) -> Vec2 {
  mimas = session.world.moons.get(:mimas) else panic("Mimas is in the sky")
  session.pixel_at(F32(mimas.orbit), F32(mimas.angle))
}

// How long ago the markers lined up, which has to agree with how far Mimas has really gone.
fn seconds_since_lining_up(session: Session) -> F64 {
  (some(study), some(mimas)) = (session.study, session.world.moons.get(:mimas)) else panic("ended")
  expect (study.start.moon.angle + study.moon_turns(session.world.time)).floor_mod(1.0)
    .is_near(mimas.angle, 1e-9)
  ((session.world.time - study.start_time) * 1000.0).round() / 1000.0
}

test "the markers keep the world's time, and nothing but their own moon's orbit disturbs them" {
  var session = following("Mimas 3:2")
  for pace in Pace.all {
    session.frame(0.1, settings: Settings { pace, has_labels: false })
  }

  session.send([
    :set_mass(:mimas, 5), :set_orbit(:mimas, 432), :set_orbit(:pan, 300), :add_moon, :empty,
    :press(session.pixel_at(250, 0.4)), :release, :remove(:pan),
  ])
  expect seconds_since_lining_up(session) == 0.4
}

test "after 622 seconds of Pan 5:3, the card has 50 laps and 30, and Pan has really made them" {
  set_time_limit(20m)
  var session = following("Pan 5:3")
  session.send([:remove(:mimas), :empty])
  for _ in 0..622 { session.frame(1.0, settings: Settings { has_comets: false }) }
  study = session.study else panic("it's still followed")
  expect Card.of(study, session.world)?.laps == Tally { ice: 50, moon: 30 }
  turns = study.start.moon.angle + study.moon_turns(session.world.time)
  expect session.world.moons.all[0].angle.is_near(turns.floor_mod(1.0), 1e-9)
}

test "the markers line up for another gap, or a new orbit, even one that's changed back at once" {
  commands: List<Command> =
    each([:next_gap], [:set_orbit(:mimas, 433)], [:set_orbit(:mimas, 440), :set_orbit(:mimas, 432)])
  var session = following("Mimas 2:1")
  session.send([:remove(:pan)])
  session.frame(0.3)
  session.send(commands)
  expect seconds_since_lining_up(session) == 0.0
}

test "the markers stay in line while their moon is held, and go on from where it's let go" {
  var session = following("Mimas 2:1")
  session.frame(0.3)
  session.send([:press(pixel_of_mimas(session))])
  expect seconds_since_lining_up(session) == 0.0
  session.frame(0.3)
  expect seconds_since_lining_up(session) == 0.0
  session.send([:hover(session.pixel_at(432, 0.4)), :release])
  session.frame(0.2)
  expect seconds_since_lining_up(session) == 0.2
}

test "a finger's tap on the moon lines the markers up, but a pinch that begins there doesn't" {
  (ending, seconds) = each((Command.release, 0.0), (Command.call_off, 0.4))
  var session = following("Mimas 2:1")
  session.frame(0.3)
  session.send([:touch(pixel_of_mimas(session), 300.0)])
  session.frame(0.1)
  session.send([ending])
  expect seconds_since_lining_up(session) == seconds
}

// ## Pressing a label

// The page does this on each frame.
fn show_labels(edit session: Session) -> List<Mark> {
  shown = lay_out(session.world.moons, session.world.ring, session.camera, [], pin: session.pin())
  session.notice_labels(shown)
  shown
}

fn dot_of(edit session: Session, label: Str) -> Vec2 {
  show_labels(edit session).first_where(mark => mark.label() == label)?.at else panic("no label")
}

fn is_untouched(session: Session, first: Session) -> Bool {
  session.world.ring == first.world.ring and session.world.moons == first.world.moons
}

test "a shaky tap on any label follows its gap, and changes no ice and no moon" {
  set_time_limit(2m)
  is_finger = each(false, true)
  var first = Session(window)
  first.send([:set_orbit(:mimas, 433)])
  for mark in show_labels(edit first) {
    var session = copy first
    words = mark.at + vec2(if mark.runs_left { -40 } else { 40 }, 3)
    session.send([if is_finger { :touch(words, 0.0) } else { :press(words) }])
    expect followed(session) == if is_finger { "nothing" } else { mark.label() }
    session.send([:hover(words + vec2(4, -4))])
    session.frame(0.1, settings: paused)
    session.send([:release])
    expect followed(session) == mark.label() and is_untouched(session, first)
  }
}

test "a moon within reach is caught before a label, and a stroke passes over one" {
  var session = Session(window)
  dot = dot_of(edit session, "Mimas 2:1")
  session.send([:empty, :press(session.pixel_at(300, 0.8)), :hover(dot)])
  session.frame(0.1, settings: paused)
  session.send([:release])
  expect followed(session) == "nothing" and session.world.ring.lane_grains(:aqua, 112) > 100_000

  session.send([:press(pixel_of_mimas(session)), :hover(dot + vec2(0, 20)), :release, :press(dot)])
  expect session.gesture() == some(:carry(:mimas)) and followed(session) == "nothing"
}

test "a second press on the followed label, or a pinch on another, doesn't disturb the markers" {
  var session = following("Mimas 2:1")
  session.frame(0.3)
  (same, other) = (dot_of(edit session, "Mimas 2:1"), dot_of(edit session, "Mimas 3:1"))
  session.send([:press(same), :release, :touch(other, 0.0), :tick(200.0), :call_off, :release])
  expect followed(session) == "Mimas 2:1" and seconds_since_lining_up(session) == 0.3
}

test "the moon's other labels keep off the bright marker's circles" {
  var session = Session(window)
  session.send([:remove(:pan)])
  for degrees in 320..360 by 2 {
    angle = F32(degrees) / 360
    session.send([:stop_following, :press(pixel_of_mimas(session))])
    session.send([:hover(session.pixel_at(432, angle)), :release, :next_gap, :next_gap])
    others = show_labels(edit session).filter(mark => mark.label() != "Mimas 2:1")
    expect others.size == 3
      and not others.any(mark => mark.is_under(session.pixel_at(272.5, angle)))
  }
}

// ## Dragging a label

fn orbit_of(session: Session, name: Name) -> Int { session.world.moons.get(name)?.orbit else 0 }

test "a label that's caught by its words carries its gap without a jump, and comes along" {
  set_time_limit(2m)
  var first = Session(window)
  first.frame(0.0, settings: paused, size: each(window, vec2(390, 780)))
  for mark in show_labels(edit first) {
    var session = copy first
    grip = vec2(if mark.runs_left { -55 } else { 55 }, -8)
    session.send([:press(mark.at + grip), :hover(mark.at + grip * 1.2), :hover(mark.at + grip)])
    expect session.study?.start.lane == mark.gap.lane

    elsewhere = session.pixel_at(F32(160 + mark.gap.lane) + 0.5, 0.02)
    session.send([:hover(elsewhere + grip), :release])
    expect (dot_of(edit session, mark.label()) - elsewhere).length() < 2
  }
}

test "a moon goes on circling while its gap is carried, and only a new orbit lines the markers up" {
  var session = Session(window)
  session.send([:press(dot_of(edit session, "Mimas 2:1")), :hover(session.pixel_at(250.5, 0.9))])
  session.frame(0.3)
  session.send([:hover(session.pixel_at(250.5, 0.8))])
  expect orbit_of(session, :mimas) == 397 and seconds_since_lining_up(session) == 0.3
  session.send([:hover(session.pixel_at(260.5, 0.8))])
  expect seconds_since_lining_up(session) == 0.0
}

test "a drag moves nothing more once its gap is no longer followed" {
  commands: List<Command> =
    each([:stop_following], [:next_gap], [:remove(:mimas), :add_moon], [:start_over], [:call_off])
  var session = Session(window)
  session.send([:press(dot_of(edit session, "Mimas 2:1"))])
  session.send(commands)
  (before, label) = (copy session, followed(session))
  session.send([:hover(session.pixel_at(200, 0.9)), :release])
  expect is_untouched(session, before) and followed(session) == label
}

test "wherever a label is dragged, by a finger or the mouse, only its moon's orbit changes" (
  path: [(Across, Down); 3],
) {
  set_time_limit(10m)
  var first = Session(window)
  for mark in show_labels(edit first) {
    var mouse = copy first, finger = copy first, expected = copy first
    moves = path.map(((x, y)) => Command.hover(vec2(F32(x), F32(y))))
    mouse.send([Command.press(mark.at)] + moves + [Command.release])
    finger.send([Command.touch(mark.at, 0.0)] + moves)
    expect is_untouched(finger, first) and followed(finger) == "nothing"
    finger.send([:release])

    name = mark.gap.moon.name
    expected.send([:set_orbit(name, orbit_of(mouse, name))])
    for session in [mouse, finger] {
      expect is_untouched(session, expected) and followed(session) == mark.label()
    }
  }
}
