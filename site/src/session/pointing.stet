// What's under the pointer, and so what a press there would do.
part of session

// A moon is caught from this many pixels away.
const catching_distance: F32 = 26

// A press this many lanes outside either edge still reaches the ring, and so it pours or sweeps.
const ring_margin = 8

type Target = moon(Moon) | label(Mark) | ring | sky | full_sky | nothing

// The pointer's place in the ring's plane.
pub fn Session.aim(self) -> Vec2? { @camera.place_at(try @pointer) }

fn Session.pixel_of(self, moon: Moon) -> Vec2 {
  @camera.pixel_over(polar(F32(moon.orbit), F32(moon.angle)))
}

// The gesture that is under way, or else the one that a press would begin.
pub fn Session.intent(self, settings: Settings) -> Gesture {
  if @gesture() is some(gesture) { return gesture }
  match @target_at(@pointer else return :nothing) {
    :moon(moon) => :carry(moon.name)
    :label(mark) => :follow(mark.gap.id())
    :ring => if settings.has_broom { :sweep } else { :pour }
    :sky => :place_moon
    :full_sky => :no_room
    :nothing => :nothing
  }
}

fn Session.target_at(self, pixel: Vec2) -> Target {
  if @moon_near(pixel) is some(moon) { return :moon(moon) }
  if @labels.first_where(mark => mark.is_under(pixel)) is some(mark) { return :label(mark) }
  if @camera.is_on_planet(pixel) { return :nothing }
  radius = @camera.place_at(pixel).length()
  if inner_radius - ring_margin <= radius <= outer_radius + ring_margin { return :ring }
  if radius > farthest_orbit + 10 { return :nothing }
  if @world.moons.free_name() is none { :full_sky } else { :sky }
}

// A moon that's behind the planet can only be caught from beside it.
fn Session.moon_near(self, pointer: Vec2) -> Moon? {
  in_sight = @world.moons.all.filter(moon => not are_on_planet(@camera, pointer, @pixel_of(moon)))
  nearest = try in_sight.min_by(moon => (@pixel_of(moon) - pointer).length())
  reach = max(catching_distance, nearest.radius() * @camera.scale)
  if (@pixel_of(nearest) - pointer).length() <= reach { nearest } else { none }
}

fn are_on_planet(camera: Camera, pointer: Vec2, moon: Vec2) -> Bool {
  camera.is_on_planet(pointer) and camera.is_on_planet(moon)
}

// The moon whose lanes are worth showing. It may be one that a tap would place.
pub fn Session.moon_of_interest(self, settings: Settings) -> Moon? {
  match @intent(settings) {
    :carry(name) => @world.moons.get(name)
    :place_moon => @new_moon()
    else => @world.moons.get(try settings.spotlight)
  }
}
