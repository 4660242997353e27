// How the flat ring lies in the window. There are three kinds of place:
// - In the *plane* of the ring, the planet is at the origin and y runs toward the viewer.
// - The *picture* is the plane squashed into an ellipse and tipped a little, in the same units.
// - The *window* is measured in CSS pixels from its top left corner.
import math { tau }
import shading { Camera2d, Vec2, direction, exp, mix, vec2 }
import ./grid { planet_radius }

// `center` is where the planet is in the window, and `scale` is in pixels for each lane. `squash`
// is 1.0 when the ring is seen from straight above. `roll` is a direction, that of the long axis.
pub data Camera { window: Vec2, center: Vec2, scale: F32, squash: F32, roll: Vec2 }

// How the viewer has moved the camera. `focus` is the point of the picture that's in the middle of
// the window.
pub data Viewpoint { focus: Vec2 = Vec2.zero(), zoom: F32 = 1, squash: F32 = slanted }

const slanted: F32 = 0.5
const closest_zoom: F32 = 6

// Until the viewer zooms in, an orbit of this radius just fits in the window.
const framed_radius: F32 = 490

// In a tall window, the ring is stood on end.
pub fn Viewpoint.camera(self, window: Vec2) -> Camera {
  roll = direction(if window.x >= window.y { -0.2 } else { -1.15 })
  extent = vec2(vec2(roll.x, roll.y * @squash).length(), vec2(roll.y, roll.x * @squash).length())
  room = window / (extent * framed_radius * 2)
  scale = min(room.x, room.y) * @zoom
  Camera { window, center: window / 2 - @focus * scale, scale, squash: @squash, roll }
}

// Zooms about the pixel `from`, and slides what was there to `to`. The farther out the view is, the
// less it may slide, so zooming out always brings the planet back to the middle.
pub fn Viewpoint.move(edit self, window: Vec2, from: Vec2, to: Vec2, factor: F32) {
  held = @camera(window).from_window(from)
  @zoom = (@zoom * factor).clamp(1, closest_zoom)
  wanted = held - (to - window / 2) / @camera(window).scale
  limit = framed_radius * (1 - 1 / @zoom)
  @focus = wanted.normalize_or_zero() * min(wanted.length(), limit)
}

pub fn Viewpoint.tilt(edit self, is_from_above: Bool, seconds: F32) {
  @squash = mix(@squash, if is_from_above { 1 } else { slanted }, 1 - exp(-seconds * 4))
}

// The place in the plane at an angle in turns. Orbits run counterclockwise.
pub fn polar(radius: F32, angle: F32) -> Vec2 { direction(-angle * tau) * radius }

pub fn angle_of(place: Vec2) -> F32 { (-place.y).atan2(place.x) / tau }

pub fn Camera.project(self, place: Vec2) -> Vec2 { vec2(place.x, place.y * @squash).rotate(@roll) }

// A point of the picture, turned so that the ring's long axis is level.
pub fn Camera.level(self, point: Vec2) -> Vec2 { point.rotate(vec2(@roll.x, -@roll.y)) }

pub fn Camera.unproject(self, point: Vec2) -> Vec2 { @level(point) / vec2(1, @squash) }

pub fn Camera.to_window(self, point: Vec2) -> Vec2 { @center + point * @scale }

pub fn Camera.from_window(self, pixel: Vec2) -> Vec2 { (pixel - @center) / @scale }

pub fn Camera.place_at(self, pixel: Vec2) -> Vec2 { @unproject(@from_window(pixel)) }

pub fn Camera.pixel_over(self, place: Vec2) -> Vec2 { @to_window(@project(place)) }

// The near sides of the orbits pass in front of the planet, and don't count.
pub fn Camera.is_on_planet(self, pixel: Vec2) -> Bool {
  place = @place_at(pixel)
  is_in_front = place.y > 0 and place.length() >= planet_radius
  @project(place).length() < planet_radius and not is_in_front
}

// The part of the picture that the window shows.
pub fn Camera.visible(self) -> Camera2d {
  Camera2d { top_left: @from_window(Vec2.zero()), size: @window / @scale }
}
