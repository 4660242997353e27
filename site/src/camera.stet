// How the flat ring lies in the window. There are three kinds of place:
// - In the *plane* of the ring, the planet is at the origin and y runs toward the viewer.
// - The *picture* is the plane squashed into an ellipse and tipped a little, in the same units.
// - The *window* is measured in CSS pixels from its top left corner.
import math { tau }
import shading { Camera2d, Vec2, direction, smoothstep, vec2 }
import ./grid { planet_radius }

// `center` is where the planet is in the window, and `scale` is in pixels for each lane. `squash`
// is 1.0 when the ring is seen from straight above. `roll` is a direction, that of the long axis.
pub data Camera { window: Vec2, center: Vec2, scale: F32, squash: F32, roll: Vec2 }

// Moons this far out stay in the window.
const framed_radius: F32 = 490

// In a tall window, the ring is stood on end.
pub fn Camera.framing(window: Vec2, squash: F32 = 0.5) -> Camera {
  roll = direction(if window.x >= window.y { -0.2 } else { -1.15 })
  extent = vec2(vec2(roll.x, roll.y * squash).length(), vec2(roll.y, roll.x * squash).length())
  room = window / (extent * framed_radius * 2)
  Camera { window, center: window / 2, scale: min(room.x, room.y), squash, roll }
}

// The place in the plane at an angle in turns. Orbits run counterclockwise.
pub fn polar(radius: F32, angle: F32) -> Vec2 { direction(-angle * tau) * radius }

pub fn angle_of(place: Vec2) -> F32 { (-place.y).atan2(place.x) / tau }

pub fn Camera.project(self, place: Vec2) -> Vec2 { vec2(place.x, place.y * @squash).rotate(@roll) }

// A point of the picture, turned so that the ring's long axis is level.
pub fn Camera.level(self, point: Vec2) -> Vec2 { point.rotate(vec2(@roll.x, -@roll.y)) }

pub fn Camera.unproject(self, point: Vec2) -> Vec2 { @level(point) / vec2(1, @squash) }

pub fn Camera.to_window(self, point: Vec2) -> Vec2 { @center + point * @scale }

pub fn Camera.from_window(self, pixel: Vec2) -> Vec2 { (pixel - @center) / @scale }

// The part of the picture that the window shows.
pub fn Camera.visible(self) -> Camera2d {
  Camera2d { top_left: @from_window(Vec2.zero()), size: @window / @scale }
}
