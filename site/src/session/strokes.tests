import shading { vec2 }
import ../controls { Pace }
import ../grid { cell }
import ../orbit

const with_broom = Settings { has_broom: true, pace: :paused, has_comets: false }
const amber = Settings { ice: :amber, pace: :paused }
const rose = Settings { ice: :rose, pace: :paused }

// ## Pouring

test "pressing on the ring pours the chosen ice until the release" {
  var session = Session(window)
  (first, aqua, settings) = (session.poured(:rose), session.poured(:aqua), Settings { ice: :rose })
  session.press_at(300, 0.4, settings: settings)
  tapped = session.poured(:rose)
  session.frame(0.1, settings: settings)
  held = session.poured(:rose)
  session.let_go()
  session.frame(0.1, settings: settings)
  expect first < tapped < held == session.poured(:rose) and session.poured(:aqua) == aqua
}

test "a quick stroke leaves ice in every lane that it crosses" {
  var session = Session(window)
  session.send([:empty])
  session.press_at(170, 0.4)
  session.point(340, 0.4)
  session.frame(0.01)
  expect session.world.ring.lane_grains(:aqua, each(10, 47, 90, 133, 180)) > 100_000
}

test "a flick that ends between two frames is poured to its end" {
  var session = Session(window)
  session.send([:empty])
  session.press_at(170, 0.4)
  session.frame(0.01)
  session.point(340, 0.4)
  session.let_go()
  session.frame(0.01)
  expect session.world.ring.lane_grains(:aqua, 180) > 100_000
}

type RingRadius = Int where 160 <= it < 352

test "a stroke leaves ice wherever it went, however its moves fall among the frames" (
  start: RingRadius,
  moves: [(RingRadius, Bool); 4],
) {
  set_time_limit(5m)
  var session = Session(window)
  session.send([:empty])
  session.press_at(F32(start), 0.4)
  for (radius, has_frame) in moves {
    session.point(F32(radius), 0.4)
    if has_frame { session.frame(0.01, settings: paused) }
  }

  session.let_go()
  radii = moves.map(((radius, _)) => Int(radius)) + [Int(start)]
  for radius in (radii.min() else never)..=(radii.max() else never) {
    expect session.world.ring.lane_grains(:aqua, radius - 160) > 10_000
  }
}

test "a click and a stroke with no frame each pour a set amount, all of the chosen color" {
  (from, to, grains): (F32, F32, Int) = each((294, 294, 5_231_904), (200, 300, 53_882_940))
  var session = Session(window)
  session.send([:empty])
  session.press_at(from, 0.4, settings: amber)
  session.point(to, 0.4, settings: amber)
  session.let_go(settings: amber)
  poured = session.world.ring.ledger().poured
  expect (poured - grains).abs() <= 100 and session.poured_by_color() == [0, poured, 0, 0]
}

test "a color that's chosen in the middle of a stroke colors just the ice that comes later" {
  var session = Session(window)
  session.send([:empty])
  session.press_at(200, 0.4, settings: amber)
  session.frame(0.05, settings: amber)
  so_far = session.poured(:amber)
  session.point(300, 0.4, settings: rose)
  session.frame(0.05, settings: rose)
  session.let_go(settings: rose)
  later = session.poured(:rose)
  expect so_far > 0 and later > 0 and session.poured_by_color() == [0, so_far, later, 0]
}

test "a stroke that was kept back for a finger takes the color that's chosen when it lands" {
  var session = Session(window)
  session.send([:empty, :touch(session.pixel_at(294, 0.4), 0.0)], settings: amber)
  session.frame(0.05, settings: amber)
  session.let_go(settings: rose)
  poured = session.world.ring.ledger().poured
  expect poured > 0 and session.poured_by_color() == [0, 0, poured, 0]
}

// ## Sweeping

// The grains in the cells that are passing an angle, between two radii.
fn ice_between(session: Session, from: Int, to: Int, angle: F64) -> Int {
  List
    .filled_by(to - from, k => {
      lane = from + k - 160
      session.world.ring.depth(cell(lane, orbit.sector_at(lane, angle, session.world.time)))
    })
    .sum()
}

fn ice_in_lane(session: Session, radius: Int) -> Int {
  Ice.all.sum(ice => session.world.ring.lane_grains(ice, radius - 160))
}

fn ice_by_color(session: Session) -> List<Int> {
  session.world.ring.layers.map(layer => layer.cells.sum(grains => Int(grains)))
}

test "a click leaves a hole with a heap on each side, and changes nothing else" {
  first = Session(window)
  var session = copy first
  session.press_at(294, 0.4, settings: with_broom)

  // Six lanes are 0.0033 of a turn there.
  for angle in [0.3967, 0.4, 0.4033] { expect ice_between(session, 288, 301, angle) == 0 }
  expect ice_between(session, 270, 281, 0.4) > ice_between(first, 270, 281, 0.4)
  expect ice_between(session, 307, 318, 0.4) > ice_between(first, 307, 318, 0.4)
  for radius in 160..352 {
    expect ice_between(session, radius, radius + 1, 0.65)
      == ice_between(first, radius, radius + 1, 0.65)
  }

  expect session.world.ring.ledger() == first.world.ring.ledger()
  expect session.world.moons == first.world.moons
}

test "once around the ring leaves a bare track, with no frame on the way, and collisions fill it" {
  set_time_limit(10m)
  var session = Session(window)
  session.send([:remove(:mimas), :remove(:pan)])
  session.press_at(250, 0, settings: with_broom)
  for k in 1..=24 { session.point(250, F32(k) / 24, settings: with_broom) }
  session.let_go(settings: with_broom)
  for radius in 242..=258 { expect ice_in_lane(session, radius) == 0 }
  session.frame(120.0, settings: Settings { ..with_broom, pace: :normal })
  expect ice_in_lane(session, 250) > 256 * 50_000
}

test "the broom keeps each color's ice, does nothing to a bare patch, and can be put away" {
  var session = Session(window)
  session.send([:empty])
  session.click_at(250, 0.4, settings: amber)
  session.click_at(260, 0.4, settings: rose)
  [frost, poured_amber, poured_rose, aqua] = ice_by_color(session) else never
  expect frost == aqua == 0 and poured_amber > 0 and poured_rose > 0
  session.click_at(255, 0.4, settings: with_broom)
  expect ice_between(session, 242, 268, 0.4) == 0
  expect ice_by_color(session) == [0, poured_amber, poured_rose, 0]

  swept = copy session.world.ring
  session.click_at(255, 0.9, settings: with_broom)
  expect session.world.ring == swept
  session.click_at(255, 0.9, settings: amber)
  expect ice_by_color(session)[1] > poured_amber
}

test "a press that's held sweeps all that comes under it, even on fast lanes in slow frames" {
  (pace, seconds) = each((Pace.normal, 0.016), (Pace.fast, 0.1))
  settings = Settings { ..with_broom, pace }
  var session = Session(window)
  session.send([:remove(:pan)])
  session.press_at(178, 0.4, settings: settings)
  while session.world.time < 3.59 {
    session.frame(seconds, settings: settings)
    expect ice_between(session, 165, 191, 0.4) == 0
  }

  // This lane has gone 0.043 of a turn, and its track has only begun to fill from the sides.
  for k in 0..=43 {
    expect ice_between(session, 173, 183, 0.4 + F64(k) / 1000.0) == 0
  }

  expect ice_between(session, 178, 179, 0.38) > 0
}

test "a press goes on pouring or sweeping, whatever is chosen meanwhile" {
  var session = Session(window)
  session.press_at(294, 0.4, settings: amber)
  before = ice_by_color(session)
  session.point(294, 0.42, settings: with_broom)
  session.frame(0.1, settings: Settings { ..amber, has_broom: true })
  after = ice_by_color(session)
  expect after[1] > before[1] and after == [before[0], after[1], before[2], before[3]]
  expect ice_between(session, 294, 295, 0.41) > 100_000

  session.let_go(settings: with_broom)
  session.press_at(294, 0.42, settings: with_broom)
  session.point(294, 0.4, settings: amber)
  session.frame(0.1, settings: amber)
  expect ice_between(session, 288, 301, 0.41) == 0 and ice_by_color(session) == after
}

test "a new press neither joins up with the last stroke nor keeps off its track" {
  first = Session(window)
  var session = copy first
  session.click_at(250, 0.4, settings: with_broom)
  session.click_at(276, 0.4, settings: with_broom)
  session.click_at(276, 0.5, settings: with_broom)
  expect ice_between(session, 262, 263, 0.4) == 350_000
  expect ice_between(session, 270, 283, 0.45) == ice_between(first, 270, 283, 0.45)
}

fn Session.sweep_through(edit self, places: [(F32, F32)]) {
  for (radius, angle) in places { @point(radius, angle, settings: with_broom) }
}

test "scrubbing inward loses no ice once the broom is far from the edge" {
  set_time_limit(2m)
  first = Session(window)
  var session = copy first
  session.press_at(340, 0.7, settings: with_broom)
  session.sweep_through([(340, 0.8), (320, 0.8), (320, 0.7), (300, 0.7), (300, 0.8)])
  session.sweep_through([(280, 0.8), (280, 0.7)])
  before = session.world.ring.ledger()
  session.sweep_through([(255, 0.7), (255, 0.8)])
  expect session.world.ring.ledger() == before and before.poured == first.world.ring.ledger().poured
  expect ice_between(session, 235, 331, 0.75) == 0
}

test "a stroke that comes back on the inner side of its track heaps that ice on the inner side" {
  var session = Session(window)
  session.press_at(260, 0.43, settings: with_broom)
  session.sweep_through([(260, 0.47), (240, 0.47)])
  before = copy session
  session.sweep_through([(240, 0.43)])
  for radius in 273..352 {
    expect ice_between(session, radius, radius + 1, 0.45)
      == ice_between(before, radius, radius + 1, 0.45)
  }

  expect ice_between(session, 225, 270, 0.45) == 0
  expect ice_between(session, 160, 225, 0.45) > ice_between(before, 160, 225, 0.45)

  // No ice has been lost, and none has reached the outer side at any angle.
  expect session.world.ring.ledger() == before.world.ring.ledger()
  for radius in 270..352 {
    expect ice_in_lane(session, radius) == ice_in_lane(before, radius)
  }
}

// ## Sweeping by finger

// Where the pointer goes, and whether a frame then comes.
type Scribble = List<(Across, Down, Bool)> where it.size <= 6

fn Session.sweep_about(edit self, moves: [(Across, Down, Bool)]) {
  for (x, y, has_frame) in moves { @drag_to(vec2(F32(x), F32(y)), has_frame, with_broom) }
}

test "a lone finger sweeps just as the mouse would, and neither pours or changes a moon" (
  moves: Scribble,
) {
  set_time_limit(10m)
  first = Session(window)
  var mouse = copy first, finger = copy first
  mouse.press_at(294, 0.4, settings: with_broom)
  finger.send([:touch(finger.pixel_at(294, 0.4), 0.0)], settings: with_broom)
  mouse.sweep_about(moves)
  finger.sweep_about(moves)
  finger.let_go(settings: with_broom)
  expect finger.world.ring == mouse.world.ring and mouse.world.ring != first.world.ring
  expect finger.world.moons == mouse.world.moons == first.world.moons
  expect mouse.world.ring.layers.map(layer => layer.poured)
    == first.world.ring.layers.map(layer => layer.poured)
}

test "a finger that has waited sweeps the ice that passed under it meanwhile" {
  fast = Settings { ..with_broom, pace: :fast }
  var session = Session(window)
  session.send([:touch(session.pixel_at(178, 0.4), 0.0)], settings: with_broom)
  session.frame(0.19, settings: fast)
  expect ice_between(session, 173, 183, 0.4) > 0
  session.let_go(settings: with_broom)
  for k in 0..=41 {
    expect ice_between(session, 170, 186, 0.4 + F64(k) / 1000.0) == 0
  }
}

test "a pinch with the broom moves no ice, then or at the next press" (
  moves: [(Across, Down, Bool); 3],
) {
  set_time_limit(10m)
  var pinched = Session(window)
  var untouched = copy pinched
  pinched.send([:touch(pinched.pixel_at(294, 0.4), 0.0)], settings: with_broom)
  pinched.sweep_about(moves)
  pinched.send([:call_off, :release], settings: with_broom)
  pinched.sweep_about(moves)
  expect pinched.world.ring == untouched.world.ring
  pinched.click_at(294, 0.9, settings: with_broom)
  untouched.click_at(294, 0.9, settings: with_broom)
  expect pinched.world.ring == untouched.world.ring
}
