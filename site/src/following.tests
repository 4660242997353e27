// A session's side of following a gap.
import shading { Vec2, vec2 }
import ./camera { polar }
import ./controls { Command, Settings }
import ./session { Session }

const window = vec2(960, 600)
const paused = Settings { pace: :paused }

fn send(edit session: Session, commands: [Command]) {
  for command in commands { session.obey(command, paused) }
}

fn followed(session: Session) -> Text { session.study?.id().label() else "nothing" }

fn next(edit session: Session) -> Text {
  send(edit session, [:next_gap])
  followed(session)
}

// The first sky, with one of its ten gaps followed.
fn following(label: Str) -> Session {
  var session = Session(window)
  for _ in 0..10 {
    if next(edit session) == label { return session }
  }

  panic("the first sky has no such gap")
}

test "G goes outward through the gaps, and around again" {
  var session = Session(window)
  expect List.filled_by(11, _ => next(edit session)).join(", ")
    == "Pan 5:3, Pan 3:2, Pan 4:3, Mimas 3:1, Pan 1:1, Mimas 2:1, Pan 3:4, Pan 2:3, Mimas 5:3, "
      + "Mimas 3:2, Pan 5:3"
  send(edit session, [:next_gap, :stop_following])
  expect followed(session) == "nothing" and next(edit session) == "Pan 5:3"
}

test "gaps in one lane go in the moon list's order" {
  var session = following("Mimas 2:1")
  send(edit session, [:set_orbit(:pan, 272)])
  expect next(edit session) == "Pan 1:1"

  // Mimas goes to the end of the list.
  send(edit session, [:remove(:mimas), :add_moon])
  expect next(edit session) == "Mimas 2:1" and next(edit session) == "Mimas 5:3"
}

test "following ends with its gap, and doesn't resume even if that's back within the frame" {
  commands: List<Command> = each(
    [:set_orbit(:mimas, 470), :set_orbit(:mimas, 432)],
    [:remove(:mimas), :add_moon],
    [:start_over],
  )
  var session = following("Mimas 3:2")
  for command in commands {
    send(edit session, [command])
    expect followed(session) == "nothing"
  }

  session.advance(0.1, window, Settings {})
  expect followed(session) == "nothing"
}

test "another moon's removal ends nothing, and with no gaps G does nothing" {
  var session = following("Pan 1:1")
  send(edit session, [:remove(:mimas)])
  expect followed(session) == "Pan 1:1"
  send(edit session, [:remove(:pan)])
  expect followed(session) == "nothing" and next(edit session) == "nothing"
}

// ## Time

fn pixel_at(session: Session, radius: F32, angle: F32) -> Vec2 {
  session.camera.to_window(session.camera.project(polar(radius, angle)))
}

fn pixel_of_mimas(session: Session) -> Vec2 {
  mimas = session.world.moons.get(:mimas) else panic("Mimas is in the sky")
  pixel_at(session, F32(mimas.orbit), F32(mimas.angle))
}

// How long ago the markers lined up, which has to agree with how far Mimas has really gone.
fn seconds_since_lining_up(session: Session) -> F64 {
  (some(study), some(mimas)) = (session.study, session.world.moons.get(:mimas)) else panic("ended")
  expect (study.start.moon.angle + study.moon_turns(session.world.time)).floor_mod(1.0)
    .is_near(mimas.angle, 1e-9)
  ((session.world.time - study.start_time) * 1000.0).round() / 1000.0
}

test "the markers keep the world's time, and nothing but their own moon's orbit disturbs them" {
  var session = following("Mimas 3:2")
  for pace in controls.Pace.all {
    session.advance(0.1, window, Settings { pace, has_labels: false })
  }

  send(edit session, [
    :set_mass(:mimas, 5), :set_orbit(:mimas, 432), :set_orbit(:pan, 300), :add_moon, :empty,
    :press(pixel_at(session, 250, 0.4)), :release, :remove(:pan),
  ])
  expect seconds_since_lining_up(session) == 0.4
}

test "the markers line up for another gap, or a new orbit, even one that's changed back at once" {
  commands: List<Command> =
    each([:next_gap], [:set_orbit(:mimas, 433)], [:set_orbit(:mimas, 440), :set_orbit(:mimas, 432)])
  var session = following("Mimas 2:1")
  send(edit session, [:remove(:pan)])
  session.advance(0.3, window, Settings {})
  send(edit session, commands)
  expect seconds_since_lining_up(session) == 0.0
}

test "the markers stay in line while their moon is held, and go on from where it's let go" {
  var session = following("Mimas 2:1")
  session.advance(0.3, window, Settings {})
  send(edit session, [:press(pixel_of_mimas(session))])
  expect seconds_since_lining_up(session) == 0.0
  session.advance(0.3, window, Settings {})
  expect seconds_since_lining_up(session) == 0.0
  send(edit session, [:hover(pixel_at(session, 432, 0.4)), :release])
  session.advance(0.2, window, Settings {})
  expect seconds_since_lining_up(session) == 0.2
}

test "a finger's tap on the moon lines the markers up, but a pinch that begins there doesn't" {
  (ending, seconds) = each((Command.release, 0.0), (Command.leave, 0.4))
  var session = following("Mimas 2:1")
  session.advance(0.3, window, Settings {})
  send(edit session, [:touch(pixel_of_mimas(session), 0.0)])
  session.advance(0.1, window, Settings {})
  send(edit session, [ending])
  expect seconds_since_lining_up(session) == seconds
}
