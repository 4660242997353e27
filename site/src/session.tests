// The tests of the session's parts share the helpers here.
import shading { vec2 }
import ./controls { Pace }

const window = vec2(960, 600)
const paused = Settings { pace: :paused }

// Where Mimas is when a session begins.
const mimas_angle: F32 = 0.98702

// A pixel in the window, or up to 200 beyond it.
type Across = Int where -200 <= it <= 1160
type Down = Int where -200 <= it <= 800

// ## Driving a session

fn Session.send(edit self, commands: [Command], settings: Settings = Settings {}) {
  for command in commands { @obey(command, settings) }
}

// This is a frame as the page runs one. The page's clock is the session's, in milliseconds.
fn Session.frame(edit self, seconds: F64, settings: Settings = Settings {}, size: Vec2 = window) {
  @obey(:tick((@clock + seconds) * 1000.0), settings)
  @advance(seconds, size, settings)
}

fn Session.pixel_at(self, radius: F32, angle: F32) -> Vec2 {
  @camera.to_window(@camera.project(polar(radius, angle)))
}

fn Session.point(edit self, radius: F32, angle: F32, settings: Settings = Settings {}) {
  @obey(:hover(@pixel_at(radius, angle)), settings)
}

fn Session.press_at(edit self, radius: F32, angle: F32, settings: Settings = Settings {}) {
  @point(radius, angle, settings: settings)
  @obey(:press(@pixel_at(radius, angle)), settings)
}

fn Session.let_go(edit self, settings: Settings = Settings {}) { @obey(:release, settings) }

fn Session.click_at(edit self, radius: F32, angle: F32, settings: Settings = Settings {}) {
  @press_at(radius, angle, settings: settings)
  @let_go(settings: settings)
}

// A pressed pointer moves, as the page reports it, and then a frame of 0.06 seconds may come.
fn Session.drag_to(edit self, to: Vec2, has_frame: Bool, settings: Settings) {
  from = @pointer else window / 2
  @obey(:hover(to), settings)
  if from != to { @obey(:drag(from, to), settings) }
  if has_frame { @frame(0.06, settings: settings) }
}

// ## Reading a session

fn Session.orbits(self) -> List<Int> { @world.moons.all.map(moon => Int(moon.orbit)) }

fn Session.poured(self, ice: Ice) -> Int { @world.ring.layers[Int(ice)].poured }

// The grains of frost, amber, rose and aqua that have been poured.
fn Session.poured_by_color(self) -> List<Int> { Ice.all.map(ice => @poured(ice)) }

// ## Commands and frames

test "the pace sets how fast time passes, and ice can be poured while it stands still" {
  (pace, passed) = each((Pace.paused, 0.0), (Pace.normal, 0.1), (Pace.fast, 0.3))
  var session = Session(window)
  session.press_at(300, 0.4)
  (time, poured) = (session.world.time, session.poured(:aqua))
  session.frame(0.1, settings: Settings { pace })
  expect (session.world.time - time).is_near(passed, 1e-9) and session.poured(:aqua) > poured
}

test "emptying the ring begins a new account and keeps the moons, and starting over resets both" {
  var session = Session(window)
  session.send([:remove(:mimas)])
  session.send([:empty])
  expect session.world.ring.ledger() == ring.Ledger.empty() and session.orbits() == [232]
  session.send([:start_over])
  expect session.world.ring.ledger() == World().ring.ledger() and session.orbits() == [432, 232]
}

test "turning the comets off stops one that's already on its way" {
  set_time_limit(2m)
  var session = Session(window)
  session.frame(7.0)
  expect session.world.comet is not none
  session.send([:empty])
  session.frame(8.0, settings: Settings { has_comets: false })
  expect session.world.ring.ledger().poured == 0
}

test "Add moon gives each new moon its usual orbit, and a mass of 2" {
  var session = Session(window)
  session.click_at(528, 0.75)
  session.send([:start_over, :add_moon, :add_moon, :add_moon, :add_moon])
  expect session.world.moons.all[2..].map(moon => "{moon.name.title} {moon.orbit} {moon.mass}")
    == ["Janus 400 2", "Atlas 318 2", "Rhea 465 2", "Dione 150 2"]
}
