// Carrying a moon, and placing a new one.
part of session

// What the pointer has done with the moon that it holds. It's `resting` at a pixel until it strays
// farther than a tap may. After that, its latest move was either `onto_planet` or `elsewhere`.
type Drag = resting(Vec2) | onto_planet | elsewhere

// `place` is where the pointer has put the moon, in the ring's plane, which may be nearer than any
// orbit. It stays there if the view changes.
type Hold { place: Vec2 = Vec2.zero(), drag: Drag = :elsewhere }

fn Session.carried(self) -> Name? {
  if @gesture is some(:carry(name)) and @waiting is none { name } else { none }
}

// If the view has taken the moon out from under the pointer, the drag has to begin again, and a
// slip leaves the moon where it is.
fn Session.hold_after_move(self, from: Vec2, to: Vec2) -> Hold {
  is_adrift = (@camera.pixel_over(@hold.place) - (from + @grip)).length() > tap_slack
  drag = if is_adrift and @hold.drag is not :resting(_) { Drag.resting(from) } else { @hold.drag }
  place = @camera.place_at(to + @grip)
  if drag is :resting(at) and (to - at).length() <= tap_slack {
    return Hold { place: if is_adrift { @hold.place } else { place }, drag }
  }

  Hold { place, drag: if @are_on_planet(to, to + @grip) { :onto_planet } else { :elsewhere } }
}

// The moon has been dragged onto the planet, and no change of view has taken it off again.
fn Session.is_held_over_planet(self) -> Bool {
  pointer = @pointer else return false
  @hold.drag is :onto_planet and @are_on_planet(pointer, @camera.pixel_over(@hold.place))
}

fn Session.new_moon(self) -> Moon? {
  moved_to(Moon { name: try @world.moons.free_name(), orbit: farthest_orbit, mass: 3 }, try @aim())
}

fn moved_to(moon: Moon, aim: Vec2) -> Moon {
  orbit = aim.length().round().to_int_clamped(nearest_orbit, farthest_orbit)
  Moon { ..moon, orbit, angle: F64(angle_of(aim)).floor_mod(1.0) }
}
