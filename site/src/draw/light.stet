// The light and the point of view for one frame, which all the shaders share.
import shading { Rgb, Vec2, Vec3, direction, rgb, smoothstep }
import ../camera { Camera }

pub const sunlight = rgb(1.0, 0.95, 0.86)

// `sun` points at the sun, with x and y in the ring's plane and z toward the north pole. `pixel` is
// the width of one of the canvas's pixels, in lanes.
pub data Light { camera: Camera, sun: Vec3, pixel: F32, time: F32 }

// The sun is a little south of the ring, so the ring's shadow falls on the half of the planet that
// the viewer sees. It swings slowly from side to side.
pub fn Light.at(time: F64, camera: Camera, canvas_width: Int) -> Light {
  bearing = F32(1.57 + (time / 45.0 + 1.0).sin() * 0.75)
  south = direction(0.31)
  Light {
    camera,
    sun: Vec3.of(direction(bearing) * south.x, -south.y),
    pixel: camera.visible().size.x / F32(canvas_width),
    time: F32(time),
  }
}

// How much of a pixel a shape covers, given how far inside its outline the pixel is.
pub fn Light.coverage(self, inside: F32) -> F32 { smoothstep(-@pixel, @pixel, inside) }
