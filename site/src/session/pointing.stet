// What's under the pointer, and so what a press there would do.
part of session

// A moon is caught from this many pixels away.
const catching_distance: F32 = 26

// A press this many lanes outside either edge still reaches the ring, and so it pours or sweeps.
const ring_margin = 8

// The pointer's place in the ring's plane.
pub fn Session.aim(self) -> Vec2? { @camera.place_at(try @pointer) }

fn Session.pixel_of(self, moon: Moon) -> Vec2 {
  @camera.pixel_over(polar(F32(moon.orbit), F32(moon.angle)))
}

// The gesture that is under way, or else the one that a press would begin.
pub fn Session.intent(self, settings: Settings) -> Gesture {
  if @gesture is some(gesture) { return gesture }
  pointer = @pointer else return :nothing
  if @moon_near(pointer) is some(name) { return :carry(name) }
  if @label_under(pointer) is some(mark) { return :follow(mark.gap.id()) }
  if @camera.is_on_planet(pointer) { return :nothing }
  radius = @camera.place_at(pointer).length()
  if inner_radius - ring_margin <= radius <= outer_radius + ring_margin {
    return if settings.has_broom { :sweep } else { :pour }
  }

  if radius > farthest_orbit + 10 { return :nothing }
  if @world.moons.free_name() is none { :no_room } else { :place_moon }
}

// A moon that's behind the planet can only be caught from beside it.
fn Session.moon_near(self, pointer: Vec2) -> Name? {
  in_sight = @world.moons.all.filter(moon => not @are_on_planet(pointer, @pixel_of(moon)))
  nearest = try in_sight.min_by(moon => (@pixel_of(moon) - pointer).length())
  reach = max(catching_distance, nearest.radius() * @camera.scale)
  if (@pixel_of(nearest) - pointer).length() <= reach { nearest.name } else { none }
}

fn Session.label_under(self, pointer: Vec2) -> Mark? {
  @labels.first_where(mark => mark.is_under(pointer))
}

fn Session.are_on_planet(self, pointer: Vec2, moon: Vec2) -> Bool {
  @camera.is_on_planet(pointer) and @camera.is_on_planet(moon)
}

// The moon whose lanes are worth showing. It may be one that a tap would place.
pub fn Session.moon_of_interest(self, settings: Settings) -> Moon? {
  match @intent(settings) {
    :carry(name) => @world.moons.get(name)
    :place_moon => @new_moon()
    else => @world.moons.get(try settings.spotlight)
  }
}
