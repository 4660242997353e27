// Carrying a moon, and placing a new one.
part of session

// A moon that's held. `place` is where the pointer has put it, in the ring's plane, which may be
// nearer than any orbit. It stays there if the view changes. `is_dragged_onto_planet` is about the
// pointer's latest move, in the view of that moment.
type Hold { name: Name, grip: Grip, place: Vec2, is_dragged_onto_planet: Bool = false }

// If the view has taken the moon out from under the pointer, the press counts as a tap again, and a
// slip leaves the moon where it is.
fn Hold.move(edit self, camera: Camera, from: Vec2, to: Vec2) {
  is_adrift = (camera.pixel_over(@place) - (from + @grip.offset)).length() > tap_slack
  if is_adrift and not @grip.is_tap() { @grip.tap_at = from }
  @grip.move_to(to)
  if not (is_adrift and @grip.is_tap()) { @place = camera.place_at(to + @grip.offset) }
  @is_dragged_onto_planet = not @grip.is_tap() and are_on_planet(camera, to, to + @grip.offset)
}

fn Session.hold(self) -> Hold? {
  if @press is some(Press { deed: :moon(hold), .. }) { hold } else { none }
}

// The moon that's held still. One that a waiting finger has caught goes on orbiting.
fn Session.carried(self) -> Name? {
  if @is_waiting() { none } else { @hold()?.name }
}

fn Session.carry_moon(edit self, hold: Hold) {
  moon = @world.moons.get(hold.name) else return
  @world.moons.put(moved_to(moon, hold.place))
}

// The moon has been dragged onto the planet, and no change of view has taken it off again.
fn Session.is_held_over_planet(self) -> Bool {
  (some(hold), some(pointer)) = (@hold(), @pointer) else return false
  hold.is_dragged_onto_planet and are_on_planet(@camera, pointer, @camera.pixel_over(hold.place))
}

fn Session.new_moon(self) -> Moon? {
  moved_to(Moon { name: try @world.moons.free_name(), orbit: farthest_orbit, mass: 3 }, try @aim())
}

fn moved_to(moon: Moon, aim: Vec2) -> Moon {
  orbit = aim.length().round().to_int_clamped(nearest_orbit, farthest_orbit)
  Moon { ..moon, orbit, angle: F64(angle_of(aim)).floor_mod(1.0) }
}
