// The light and the point of view for one frame, which all the shaders share.
import shading { Quad, Rgb, Vec2, Vec3, direction, rgb, saturate, smoothstep, sqrt, vec2, vec3 }
import ../camera { Camera }
import ../grid { planet_radius }

pub const sunlight = rgb(1.0, 0.95, 0.86)

// `sun` points at the sun, with x and y in the ring's plane and z toward the north pole. `pixel` is
// the width of one of the canvas's pixels, in lanes.
pub data Light { camera: Camera, sun: Vec3, pixel: F32, time: F32 }

// The sun is a little south of the ring, so the ring's shadow falls on the half of the planet that
// the viewer sees. It swings slowly from side to side.
pub fn Light.at(time: F64, camera: Camera, canvas_width: Int) -> Light {
  bearing = F32(1.57 + (time / 45.0 + 1.0).sin() * 0.75)
  south = direction(0.31)
  Light {
    camera,
    sun: Vec3.of(direction(bearing) * south.x, -south.y),
    pixel: camera.visible().size.x / F32(canvas_width),
    time: F32(time),
  }
}

// How much of a pixel a shape covers, given how far inside its outline the pixel is.
pub fn Light.coverage(self, inside: F32) -> F32 { smoothstep(-@pixel, @pixel, inside) }

// The direction that a ball's surface faces, at an offset from the middle of its disc in radii.
pub fn Light.normal_of_ball(self, offset: Vec2) -> Vec3 {
  level = @camera.level(offset) / max(offset.length(), 1)
  nearness = sqrt(max(1 - level.length_squared(), 0))
  (squash, lean) = (@camera.squash, sqrt(max(1 - @camera.squash * @camera.squash, 0)))
  vec3(level.x, level.y * squash + nearness * lean, nearness * squash - level.y * lean)
}

// Balls are lit as if the sun were a little to the north, or the viewer would mostly see night.
pub fn Light.on_ball(self, normal: Vec3) -> F32 {
  facing = normal.dot(vec3(@sun.x, @sun.y, 0.32))
  smoothstep(-0.15, 0.35, facing) * saturate(0.25 + facing * 0.75)
}

// How much sunlight gets past the planet to a place in the ring's plane.
pub fn Light.past_planet(self, place: Vec2) -> F32 {
  behind = max(-place.dot(@sun.xy()), 0)
  from_axis = sqrt(max(place.length_squared() - behind * behind, 0))
  smoothstep(planet_radius - 5, planet_radius + 3, from_axis)
}

// This is 0.0 where the planet hides something at `point` in the picture, and otherwise 1.0.
// `place` is where that thing is in the plane.
pub fn Light.unhidden(self, point: Vec2, place: Vec2) -> F32 {
  if place.y > 0 { 1 } else { @coverage(point.length() - planet_radius) }
}

// How many lanes one pixel spans at a place in the plane. It's more where the ring is squashed.
pub fn Light.lanes_per_pixel(self, place: Vec2) -> F32 {
  @pixel * vec2(place.x, place.y / @camera.squash).length() / max(place.length(), 1)
}

// A quad that covers a circle around the planet.
pub fn Light.around_circle(self, radius: F32) -> Quad {
  edge = radius + @pixel * 8
  Quad {
    center: Vec2.zero(),
    across: @camera.project(vec2(edge, 0)),
    down: @camera.project(vec2(0, edge)),
  }
}

// How much of a point in the picture is covered by a hairline that's drawn along such a circle.
pub fn Light.on_circle(self, point: Vec2, radius: F32) -> F32 {
  place = @camera.unproject(point)
  pixels_away = (place.length() - radius).abs() / @lanes_per_pixel(place)
  half_width = 0.5 / (@pixel * @camera.scale)
  saturate(half_width + 0.6 - pixels_away) * @unhidden(point, place)
}
