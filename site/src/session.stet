// One viewer's time with the world: where they're looking, and what their hand is doing.
import shading { Vec2, vec2 }
import ./camera { Camera, Viewpoint, angle_of, polar }
import ./grid { inner_radius, outer_radius, planet_radius }
import ./moons { Mass, Moon, Name, Orbit, farthest_orbit, nearest_orbit }
import ./ring { Ice, Ring }
import ./splash { Splash }
import ./world { World }

// A moon is caught from this many pixels away.
const catching_distance: F32 = 26

pub const pour_spread = 13.0

// How many times the ring's usual depth is poured in a second.
const pour_rate = 14.0

pub table Pace | speed: F64 {
  paused       | 0.0
  normal       | 1.0
  fast         | 3.0
}

// `spotlight` is a moon whose lanes are shown even though the pointer isn't on it.
pub data Settings {
  ice: Ice = :aqua,
  pace: Pace = :normal,
  is_from_above: Bool = false,
  has_labels: Bool = true,
  has_comets: Bool = true,
  spotlight: Name? = none,
}

// The places here are in the window. A `drag` is one pointer moving while it's pressed, and a
// `zoom` is a pinch or a turn of the wheel.
pub type Command =
  | hover(Vec2)
  | press(Vec2)
  | release
  | leave
  | drag(from: Vec2, to: Vec2)
  | zoom(from: Vec2, to: Vec2, factor: F32)
  | add_moon
  | set_orbit(Name, Orbit)
  | set_mass(Name, Mass)
  | remove(Name)
  | empty
  | start_over

// What a press does. It's chosen by what is under the pointer, and lasts until the release.
pub type Gesture = pour | carry(Name) | place_moon | pan | nothing

// `poured_at` is where the last splash of the present stroke landed, in the ring's plane. `clock`
// keeps running while the world is paused.
pub type Session {
  pub readonly world: World,
  pub readonly camera: Camera,
  pub readonly pointer: Vec2? = none,
  pub readonly gesture: Gesture? = none,
  pub readonly clock: F64 = 0.0,
  viewpoint: Viewpoint = Viewpoint {},
  poured_at: Vec2? = none,
}

pub fn Session.new(window: Vec2) -> Session {
  Session { world: World(), camera: Viewpoint {}.camera(window) }
}

pub fn Session.obey(edit self, command: Command, settings: Settings) {
  match command {
    :hover(pixel) => @hover(pixel)
    :press(pixel) => @press(pixel, settings)
    :release => @release()
    :leave => (@pointer, @gesture) = (none, none)
    :add_moon => @world.moons.add_next()
    :set_orbit(name, orbit) => @world.moons.change(name, moon => Moon { ..moon, orbit })
    :set_mass(name, mass) => @world.moons.change(name, moon => Moon { ..moon, mass })
    :remove(name) => @world.moons.remove(name)
    :empty => @world.ring = Ring()
    :start_over => (@world, @gesture) = (World(), none)
    :drag(from, to) => @drag(from, to)
    :zoom(from, to, factor) => @move_view(from, to, factor)
  }
}

pub fn Session.advance(edit self, seconds: F64, window: Vec2, settings: Settings) {
  @clock += seconds
  @viewpoint.tilt(settings.is_from_above, F32(seconds))
  @camera = @viewpoint.camera(window)
  @world.has_comets = settings.has_comets
  @world.advance(seconds * settings.pace.speed, held: @carried())
  if @gesture is some(:pour) { @pour(settings.ice, seconds * max(settings.pace.speed, 1.0)) }
}

// ## What's under the pointer

// The pointer's place in the ring's plane.
pub fn Session.aim(self) -> Vec2? { @camera.unproject(@camera.from_window(try @pointer)) }

// The gesture that is under way, or else the one that a press would begin.
pub fn Session.intent(self) -> Gesture {
  if @gesture is some(gesture) { return gesture }
  aim = @aim() else return :nothing
  if @moon_under_pointer() is some(name) { return :carry(name) }
  if @is_over_planet() { return :nothing }
  if aim.length() <= outer_radius + 8 { return :pour }
  has_room = @world.moons.free_name() is not none
  if has_room and aim.length() <= farthest_orbit + 10 { :place_moon } else { :nothing }
}

fn Session.moon_under_pointer(self) -> Name? {
  pointer = try @pointer
  nearest = try @world.moons.all.min_by(moon => (@pixel_of(moon) - pointer).length())
  reach = max(catching_distance, nearest.radius() * @camera.scale)
  if (@pixel_of(nearest) - pointer).length() <= reach { nearest.name } else { none }
}

fn Session.pixel_of(self, moon: Moon) -> Vec2 {
  @camera.to_window(@camera.project(polar(F32(moon.orbit), F32(moon.angle))))
}

// The near side of the ring passes in front of the planet, and doesn't count.
pub fn Session.is_over_planet(self) -> Bool {
  aim = @aim() else return false
  is_on_near_ring = aim.y > 0 and aim.length() >= inner_radius
  @camera.project(aim).length() < planet_radius and not is_on_near_ring
}

pub fn Session.carried(self) -> Name? {
  if @gesture is some(:carry(name)) { name } else { none }
}

// The moon whose lanes are worth showing. It may be one that a tap would place.
pub fn Session.moon_of_interest(self, settings: Settings) -> Moon? {
  match @intent() {
    :carry(name) => @world.moons.get(name)
    :place_moon => @new_moon()
    else => @world.moons.get(try settings.spotlight)
  }
}

fn Session.new_moon(self) -> Moon? {
  @under_pointer(Moon { name: try @world.moons.free_name(), orbit: farthest_orbit, mass: 3 })
}

fn Session.under_pointer(self, moon: Moon) -> Moon {
  aim = @aim() else return moon
  orbit = aim.length().round().to_int_clamped(nearest_orbit, farthest_orbit)
  Moon { ..moon, orbit, angle: F64(angle_of(aim)).floor_mod(1.0) }
}

// ## Gestures

fn Session.hover(edit self, pixel: Vec2) {
  @pointer = pixel
  name = @carried() else return
  moon = @world.moons.get(name) else return
  @world.moons.put(@under_pointer(moon))
}

fn Session.press(edit self, pixel: Vec2, settings: Settings) {
  (@pointer, @gesture, @poured_at) = (pixel, none, none)
  @gesture = @intent()

  // Even a tap that's over before the next frame leaves a mark.
  if @gesture is some(:pour) { @pour(settings.ice, 0.15) }
}

fn Session.release(edit self) {
  match @gesture.take() {
    some(:carry(name)) if @is_over_planet() => @world.moons.remove(name)
    some(:place_moon) => if @new_moon() is some(moon) { @world.moons.put(moon) }
    else => {}
  }
}

// A press that turns into a drag was never meant to place a moon.
fn Session.drag(edit self, from: Vec2, to: Vec2) {
  if @gesture is not some(:place_moon | :nothing | :pan) { return }
  @gesture = :pan
  @move_view(from, to, 1)
}

fn Session.move_view(edit self, from: Vec2, to: Vec2, factor: F32) {
  @viewpoint.move(@camera.window, from, to, factor)
  @camera = @viewpoint.camera(@camera.window)
}

// A quick stroke is filled in with splashes, so that it leaves a line and not a row of dots.
fn Session.pour(edit self, ice: Ice, seconds: F64) {
  to = @aim() else return
  from = @poured_at else to
  @poured_at = to
  count = (F64((to - from).length()) * 2.0 / pour_spread + 1.0).to_int_clamped(1, 200)
  depth = if count == 1 { pour_rate * seconds } else { max(pour_rate * seconds / F64(count), 1.0) }
  for k in 1..=count {
    at = from.mix(to, F32(k) / F32(count))
    (radius, angle) = (F64(at.length()), F64(angle_of(at)))
    Splash { ice, radius, angle, spread: pour_spread, depth }.land(edit @world.ring, @world.time)
  }
}
