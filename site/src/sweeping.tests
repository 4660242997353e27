// A session's side of the broom.
import shading { Vec2, vec2 }
import ./camera { polar }
import ./controls { Command, Pace, Settings }
import ./grid { cell }
import ./orbit
import ./ring { Ice }
import ./session { Session }
import ./marks

const window = vec2(960, 600)
const broom = Settings { has_broom: true, pace: :paused, has_comets: false }
const amber = Settings { ice: :amber, pace: :paused }

fn send(edit session: Session, commands: [Command], settings: Settings = broom) {
  for command in commands { session.obey(command, settings) }
}

fn at(radius: F32, angle: F32) -> Vec2 {
  view_of_ring = camera.Viewpoint {}.camera(window)
  view_of_ring.to_window(view_of_ring.project(polar(radius, angle)))
}

fn click(radius: F32, angle: F32) -> List<Command> { [:press(at(radius, angle)), :release] }

// The grains in the cells that are passing an angle, between two radii.
fn ice_between(session: Session, from: Int, to: Int, angle: F64) -> Int {
  List
    .filled_by(to - from, k => {
      lane = from + k - 160
      session.world.ring.depth(cell(lane, orbit.sector_at(lane, angle, session.world.time)))
    })
    .sum()
}

fn ice_in_lane(session: Session, radius: Int) -> Int {
  Ice.all.sum(ice => session.world.ring.lane_grains(ice, radius - 160))
}

fn ice_by_color(session: Session) -> List<Int> {
  session.world.ring.layers.map(layer => layer.cells.sum(grains => Int(grains)))
}

test "a click leaves a hole with a heap on each side, and changes nothing else" {
  first = Session(window)
  var session = copy first
  send(edit session, [:press(at(294, 0.4))])

  // Six lanes are 0.0033 of a turn there.
  for angle in [0.3967, 0.4, 0.4033] { expect ice_between(session, 288, 301, angle) == 0 }
  expect ice_between(session, 270, 281, 0.4) > ice_between(first, 270, 281, 0.4)
  expect ice_between(session, 307, 318, 0.4) > ice_between(first, 307, 318, 0.4)
  for radius in 160..352 {
    expect ice_between(session, radius, radius + 1, 0.65)
      == ice_between(first, radius, radius + 1, 0.65)
  }

  expect session.world.ring.ledger() == first.world.ring.ledger()
  expect session.world.moons == first.world.moons
}

test "once around the ring leaves a bare track, with no frame on the way, and collisions fill it" {
  set_time_limit(10m)
  var session = Session(window)
  send(edit session, [:remove(:mimas), :remove(:pan), :press(at(250, 0))])
  send(edit session, List.filled_by(24, k => Command.hover(at(250, F32(k + 1) / 24))))
  send(edit session, [:release])
  for radius in 242..=258 { expect ice_in_lane(session, radius) == 0 }
  session.advance(120.0, window, Settings { ..broom, pace: :normal })
  expect ice_in_lane(session, 250) > 256 * 50_000
}

test "the broom keeps each color's ice, does nothing to a bare patch, and can be put away" {
  var session = Session(window)
  send(edit session, [Command.empty] + click(250, 0.4), settings: amber)
  send(edit session, click(260, 0.4), settings: Settings { ice: :rose })
  [frost, poured_amber, rose, aqua] = ice_by_color(session) else never
  expect frost == aqua == 0 and poured_amber > 0 and rose > 0
  send(edit session, click(255, 0.4))
  expect ice_between(session, 242, 268, 0.4) == 0
  expect ice_by_color(session) == [0, poured_amber, rose, 0]

  swept = copy session.world.ring
  send(edit session, click(255, 0.9))
  expect session.world.ring == swept
  send(edit session, click(255, 0.9), settings: amber)
  expect ice_by_color(session)[1] > poured_amber
}

test "a press that's held sweeps all that comes under it, even on fast lanes in slow frames" {
  (pace, seconds) = each((Pace.normal, 0.016), (Pace.fast, 0.1))
  settings = Settings { ..broom, pace }
  var session = Session(window)
  send(edit session, [:remove(:pan), :press(at(178, 0.4))], settings: settings)
  while session.world.time < 3.59 {
    session.advance(seconds, window, settings)
    expect ice_between(session, 165, 191, 0.4) == 0
  }

  // This lane has gone 0.043 of a turn, and its track has only begun to fill from the sides.
  for k in 0..=43 {
    expect ice_between(session, 173, 183, 0.4 + F64(k) / 1000.0) == 0
  }

  expect ice_between(session, 178, 179, 0.38) > 0
}

test "a press goes on pouring or sweeping, whatever is chosen meanwhile" {
  var session = Session(window)
  send(edit session, [:press(at(294, 0.4))], settings: amber)
  before = ice_by_color(session)
  send(edit session, [:hover(at(294, 0.42))])
  session.advance(0.1, window, Settings { ..amber, has_broom: true })
  after = ice_by_color(session)
  expect after[1] > before[1] and after == [before[0], after[1], before[2], before[3]]
  expect ice_between(session, 294, 295, 0.41) > 100_000

  send(edit session, [:release, :press(at(294, 0.42))])
  send(edit session, [:hover(at(294, 0.4))], settings: amber)
  session.advance(0.1, window, amber)
  expect ice_between(session, 288, 301, 0.41) == 0 and ice_by_color(session) == after
}

test "a new press neither joins up with the last stroke nor keeps off its track" {
  first = Session(window)
  var session = copy first
  send(edit session, click(250, 0.4) + click(276, 0.4) + click(276, 0.5))
  expect ice_between(session, 262, 263, 0.4) == 350_000
  expect ice_between(session, 270, 283, 0.45) == ice_between(first, 270, 283, 0.45)
}

fn moves_through(places: [(F32, F32)]) -> List<Command> {
  places.map(((radius, angle)) => Command.hover(at(radius, angle)))
}

test "scrubbing inward loses no ice once the broom is far from the edge" {
  set_time_limit(2m)
  first = Session(window)
  var session = copy first
  send(edit session, [:press(at(340, 0.7))])
  send(edit session, moves_through([(340, 0.8), (320, 0.8), (320, 0.7), (300, 0.7), (300, 0.8)]))
  send(edit session, moves_through([(280, 0.8), (280, 0.7)]))
  before = session.world.ring.ledger()
  send(edit session, moves_through([(255, 0.7), (255, 0.8)]))
  expect session.world.ring.ledger() == before and before.poured == first.world.ring.ledger().poured
  expect ice_between(session, 235, 331, 0.75) == 0
}

test "a stroke that comes back on the inner side of its track heaps that ice on the inner side" {
  var session = Session(window)
  send(edit session, [:press(at(260, 0.43))])
  send(edit session, moves_through([(260, 0.47), (240, 0.47)]))
  before = copy session
  send(edit session, moves_through([(240, 0.43)]))
  for radius in 273..352 {
    expect ice_between(session, radius, radius + 1, 0.45)
      == ice_between(before, radius, radius + 1, 0.45)
  }

  expect ice_between(session, 225, 270, 0.45) == 0
  expect ice_between(session, 160, 225, 0.45) > ice_between(before, 160, 225, 0.45)

  // No ice has been lost, and none has reached the outer side at any angle.
  expect session.world.ring.ledger() == before.world.ring.ledger()
  for radius in 270..352 {
    expect ice_in_lane(session, radius) == ice_in_lane(before, radius)
  }
}

test "the broom is offered just where pouring is, and any other press is the same with either" {
  set_time_limit(2m)
  var session = Session(window)
  session.notice_labels(marks.lay_out(session.world.moons, session.world.ring, session.camera, []))
  for x in 0..960 by 8 {
    for y in 0..600 by 8 {
      send(edit session, [:hover(vec2(F32(x), F32(y)))])
      with_color = session.intent(amber)
      expect session.intent(broom) == if with_color is :pour { :sweep } else { with_color }
    }
  }
}

// ## Fingers

type Across = Int where -200 <= it <= 1160
type Down = Int where -200 <= it <= 800

// The pointer goes somewhere, and then a frame of 0.06 seconds may come.
type Moves = List<(Across, Down, Bool)> where it.size <= 6

fn go(edit session: Session, moves: [(Across, Down, Bool)], settings: Settings) {
  for (x, y, has_frame) in moves {
    send(edit session, [:hover(vec2(F32(x), F32(y)))], settings: settings)
    if not has_frame { continue }
    send(edit session, [:tick((session.clock + 0.06) * 1000.0)], settings: settings)
    session.advance(0.06, window, settings)
  }
}

test "a lone finger sweeps just as the mouse would, and neither pours or changes a moon" (
  moves: Moves,
) {
  set_time_limit(10m)
  first = Session(window)
  var mouse = copy first, finger = copy first
  send(edit mouse, [:press(at(294, 0.4))])
  send(edit finger, [:touch(at(294, 0.4), 0.0)])
  go(edit mouse, moves, broom)
  go(edit finger, moves, broom)
  send(edit finger, [:release])
  expect finger.world.ring == mouse.world.ring and mouse.world.ring != first.world.ring
  expect finger.world.moons == mouse.world.moons == first.world.moons
  expect mouse.world.ring.layers.map(layer => layer.poured)
    == first.world.ring.layers.map(layer => layer.poured)
}

test "a finger that has waited sweeps the ice that passed under it meanwhile" {
  fast = Settings { ..broom, pace: :fast }
  var session = Session(window)
  send(edit session, [:touch(at(178, 0.4), 0.0)])
  session.advance(0.19, window, fast)
  expect ice_between(session, 173, 183, 0.4) > 0
  send(edit session, [:release])
  for k in 0..=41 {
    expect ice_between(session, 170, 186, 0.4 + F64(k) / 1000.0) == 0
  }
}

test "a pinch with the broom moves no ice, then or at the next press" (
  moves: [(Across, Down, Bool); 3],
) {
  set_time_limit(10m)
  var pinched = Session(window)
  var untouched = copy pinched
  send(edit pinched, [:touch(at(294, 0.4), 0.0)])
  go(edit pinched, moves, broom)
  send(edit pinched, [:leave, :release])
  go(edit pinched, moves, broom)
  expect pinched.world.ring == untouched.world.ring
  send(edit pinched, click(294, 0.9))
  send(edit untouched, click(294, 0.9))
  expect pinched.world.ring == untouched.world.ring
}
