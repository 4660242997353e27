// A session's side of following a gap.
import shading { vec2 }
import ./controls { Command, Settings }
import ./session { Session }

const window = vec2(960, 600)
const paused = Settings { pace: :paused }

fn send(edit session: Session, commands: [Command]) {
  for command in commands { session.obey(command, paused) }
}

fn followed(session: Session) -> Text { session.study?.id.label() else "nothing" }

fn next(edit session: Session) -> Text {
  send(edit session, [:next_gap])
  followed(session)
}

// The first sky, with one of its ten gaps followed.
fn following(label: Str) -> Session {
  var session = Session(window)
  for _ in 0..10 {
    if next(edit session) == label { return session }
  }

  panic("the first sky has no such gap")
}

test "G goes outward through the gaps, and around again" {
  var session = Session(window)
  expect List.filled_by(11, _ => next(edit session)).join(", ")
    == "Pan 5:3, Pan 3:2, Pan 4:3, Mimas 3:1, Pan 1:1, Mimas 2:1, Pan 3:4, Pan 2:3, Mimas 5:3, "
      + "Mimas 3:2, Pan 5:3"
  send(edit session, [:next_gap, :stop_following])
  expect followed(session) == "nothing" and next(edit session) == "Pan 5:3"
}

test "gaps in one lane go in the moon list's order" {
  var session = following("Mimas 2:1")
  send(edit session, [:set_orbit(:pan, 272)])
  expect next(edit session) == "Pan 1:1"

  // Mimas goes to the end of the list.
  send(edit session, [:remove(:mimas), :add_moon])
  expect next(edit session) == "Mimas 2:1" and next(edit session) == "Mimas 5:3"
}

test "following ends with its gap, and doesn't resume even if that's back within the frame" {
  commands: List<Command> = each(
    [:set_orbit(:mimas, 470), :set_orbit(:mimas, 432)],
    [:remove(:mimas), :add_moon],
    [:start_over],
  )
  var session = following("Mimas 3:2")
  for command in commands {
    send(edit session, [command])
    expect followed(session) == "nothing"
  }

  session.advance(0.1, window, Settings {})
  expect followed(session) == "nothing"
}

test "another moon's removal ends nothing, and with no gaps G does nothing" {
  var session = following("Pan 1:1")
  send(edit session, [:remove(:mimas)])
  expect followed(session) == "Pan 1:1"
  send(edit session, [:remove(:pan)])
  expect followed(session) == "nothing" and next(edit session) == "nothing"
}
