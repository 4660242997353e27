// The followed gap's two markers, the circles where they'll meet its moon, and each meeting's
// flash. Their sizes are in CSS pixels, so they're as easy to see on a phone as in a close view.
import gpu
import graphics { RenderPass }
import shading { Quad, Rgb, Rgba, Vec2, exp, fract, rgb, saturate, smoothstep, srgb }
import ../camera { angle_of, polar }
import ../grid { planet_radius }
import ../markers { Marker }
import ../moons { Moon }
import ../orbit { lane_radius, turns_per_second }
import ../study { Study }
import ./light { Light }

// A flash lasts this long in the world's time.
const flash_seconds = 1.5

// A tail is at most this many turns long.
const tail_length: F32 = 0.12

// At 1:1 the bright marker is a collar, whose middle is this far outside its moon.
const collar_room: F32 = 5.5
const collar_half_width: F32 = 2

// `size` is the radius of the marker, and `circle` that of its circles.
data Look { color: Rgb, size: F32, circle: F32 }

const bright_look = Look { color: rgb(3.4, 2.9, 1.6), size: 6, circle: 10.5 }
const grey_look = Look { color: rgb(0.5, 0.54, 0.62), size: 5.5, circle: 4.5 }

// What a marker trails along its lane. `angle` is the marker's, and `length` is in turns.
data Tail { radius: F32, angle: F32, length: F32, color: Rgb }

// A ring around a place in the plane, or a disc if it's wide enough.
data Token { place: Vec2, radius: F32, half_width: F32, color: Rgb }

// `age` goes from 0.0 to 1.0.
data Flash { place: Vec2, age: F32, look: Look }

// At 1:1 the grey marker starts on top of the moon, and would hide one that looks small.
pub fn go_under(study: Study, moon: Moon, light: Light) -> Bool {
  study.start.ratio == :one_to_one and moon.radius() * light.camera.scale < grey_look.size * 2
}

// `moon` is the study's moon as it is now, since its mass may have changed.
pub fn draw(edit pass: RenderPass, study: Study, moon: Moon, time: F64, light: Light) {
  both = [(markers.grey(study, time), grey_look), (markers.bright(study, time), bright_look)]
  pass.draw_quads(
    gpu.Buffer.of(both.map(((marker, look)) => Tail.of(marker, look))),
    :premultiplied,
    tail => light.around_circle(tail.radius),
    (pixel, tail) => tail.color_at(pixel.position_2d(), light),
  )

  circles = both.flat_map(((marker, look)) => marker.next_meetings().map(angle => Token {
    place: marker.place(angle),
    radius: look.circle,
    half_width: 0.9,
    color: look.color,
  }))

  bodies = both.map(((marker, look)) => {
    (radius, half_width): (F32, F32) = if marker.stays_with_moon() {
      (moon.radius() * light.camera.scale + collar_room, collar_half_width)
    } else {
      (0, look.size)
    }

    Token { place: marker.place(marker.angle()), radius, half_width, color: look.color }
  })

  pass.draw_quads(
    gpu.Buffer.of(circles + bodies),
    :premultiplied,
    token => Quad.square(
      light.camera.project(token.place),
      (token.radius + token.half_width + 4) / light.camera.scale,
    ),
    (pixel, token) => token.color_at(pixel.position_2d(), light),
  )

  flashes = both.filter_map(((marker, look)) => Flash.of(marker, look, study))
  if flashes.is_empty() { return }
  pass.draw_quads(
    gpu.Buffer.of(flashes),
    :premultiplied,
    flash => Quad.square(
      light.camera.project(flash.place),
      flash.look.size * 10 / light.camera.scale,
    ),
    (pixel, flash) => flash.color_at(pixel.position_2d(), light),
  )
}

// A stroke with a dark border, which shows on ice of any color. Both lengths are in CSS pixels.
fn outlined(color: Rgb, from_middle: F32, half_width: F32) -> Rgba {
  outside = from_middle - half_width
  core = smoothstep(0.5, -0.5, outside)
  (color * (core * core)).with_alpha(smoothstep(2.6, 1.4, outside) * 0.96)
}

// Whatever crosses this line is in line with the moon, as seen from the planet's middle.
pub fn draw_line_to_moon(edit pass: RenderPass, study: Study, time: F64, light: Light) {
  moon = study.start.moon
  angle = F32((moon.angle + study.moon_turns(time)).floor_mod(1.0))
  reach = F32(max(F64(moon.orbit), lane_radius(study.start.lane) + 16.0))
  (from, to) =
    (light.camera.project(polar(planet_radius, angle)), light.camera.project(polar(reach, angle)))
  color = srgb(moon.name.color) * 1.2
  pass.draw_quads(
    gpu.Buffer.of([(to - from).normalize_or_zero()]),
    :premultiplied,
    _ => Quad.stroke(from, to, 4 / light.camera.scale),
    (pixel, way) => {
      point = pixel.position_2d()
      along = (point - from).dot(way).clamp(0, (to - from).length())
      stroke = outlined(color, (point - from - way * along).length() * light.camera.scale, 0.7)
      stroke
        * (0.75 * smoothstep(0, 24, along) * light.unhidden(point, light.camera.unproject(point)))
    },
  )
}

fn Tail.of(marker: Marker, look: Look) -> Tail {
  (radius, angle) = (F32(lane_radius(marker.lane)), F32(marker.angle()))
  Tail { radius, angle, length: min(F32(marker.turns()), tail_length), color: look.color }
}

fn Tail.color_at(self, point: Vec2, light: Light) -> Rgba? {
  place = light.camera.unproject(point)
  away = (place.length() - @radius).abs() / light.lanes_per_pixel(place) * light.pixel
    * light.camera.scale
  behind = fract(@angle - angle_of(place))
  if away > 5 or behind >= @length { return none }
  fade = 1 - behind / @length
  outlined(@color * (0.3 + fade * 0.5), away, 0.4 + fade * 1.2)
    * (smoothstep(0, 0.6, fade) * light.unhidden(point, place))
}

fn Token.color_at(self, point: Vec2, light: Light) -> Rgba {
  away = (point - light.camera.project(@place)).length() * light.camera.scale

  // A dark middle keeps the ice from showing through a small circle, and a large one stays clear.
  from_line = if @radius < 6 and away < @radius {
    min(@radius - away, @half_width + 1)
  } else {
    (away - @radius).abs()
  }

  outlined(@color, from_line, @half_width) * light.unhidden(point, @place)
}

fn Flash.of(marker: Marker, look: Look, study: Study) -> Flash? {
  (angle, moon_turns) = try marker.last_meeting()
  age = moon_turns / turns_per_second(F64(study.start.moon.orbit)) / flash_seconds
  if age >= 1.0 { return none }
  Flash { place: marker.place(angle), age: F32(age), look }
}

// A burst of light that dies away, inside a ripple that spreads.
fn Flash.color_at(self, point: Vec2, light: Light) -> Rgba {
  away = (point - light.camera.project(@place)).length() * light.camera.scale
  left = 1 - @age
  ripple = outlined(
    @look.color,
    (away - @look.circle - @look.size * 7 * (1 - left * left)).abs(),
    0.3 + left,
  )
  burst = @look.color * (exp(-(away / (@look.size * 2.6)).powi(2)) * left * left * 2.5)
  (ripple * saturate(left * 2) + burst.with_alpha(0)) * light.unhidden(point, @place)
}
