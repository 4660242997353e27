// The moons, and the thin lines of their orbits.
import gpu
import graphics { RenderPass }
import shading { Quad, Rgb, Rgba, Vec2, exp, fract, noise, smoothstep, srgb, vec2, white }
import ../camera { angle_of, polar }
import ../moons { Moon, Moons }
import ./light { Light, sunlight }

// A moon as a shader needs it. `point` is in the picture, and `place` in the ring's plane.
data Ball { point: Vec2, place: Vec2, radius: F32, color: Rgb, orbit: F32, angle: F32 }

pub fn draw(edit pass: RenderPass, moons: Moons, light: Light) {
  if moons.all.is_empty() { return }
  far_to_near = moons.all.map(moon => Ball.of(moon, light)).sorted_by(ball => ball.place.y)
  balls = gpu.Buffer.of(far_to_near)
  pass.draw_quads(
    balls,
    :add,
    ball => light.around_circle(ball.orbit),
    (pixel, ball) => ball.orbit_line(pixel.position_2d(), light),
  )
  pass.draw_quads(
    balls,
    :premultiplied,
    ball => Quad.square(ball.point, ball.radius * 4),
    (pixel, ball) => ball.color_at(pixel.position_2d(), light),
  )
}

fn Ball.of(moon: Moon, light: Light) -> Ball {
  (orbit, angle) = (F32(moon.orbit), F32(moon.angle))
  place = polar(orbit, angle)
  point = light.camera.project(place)
  Ball { point, place, radius: moon.radius(), color: srgb(moon.name.color), orbit, angle }
}

// The line is brightest just behind the moon, like a trail.
fn Ball.orbit_line(self, point: Vec2, light: Light) -> Rgba? {
  on_line = light.on_circle(point, @orbit)
  if on_line == 0 { return none }
  behind = fract(@angle - angle_of(light.camera.unproject(point)))
  @color.with_alpha(on_line * (0.025 + exp(-behind * 14) * 0.5))
}

// A moon dims in the planet's shadow, but keeps its halo so that it can still be found and caught.
fn Ball.color_at(self, point: Vec2, light: Light) -> Rgba {
  offset = (point - @point) / @radius
  normal = light.normal_of_ball(offset)
  coverage = light.coverage((1 - offset.length()) * @radius)
  craters = noise(offset * 2.6 + vec2(@color.g * 90, 3)) * 0.65 + noise(offset * 7) * 0.35
  surface = @color.mix(white, 0.25) * (0.5 + smoothstep(0.3, 0.65, craters) * 0.5)
  lit = surface * (0.05 + light.on_ball(normal) * (0.15 + light.past_planet(@place)) * 1.5)
  halo = @color * (exp(-offset.length() * 1.5) * smoothstep(4, 2, offset.length()) * 0.7)
  (lit * sunlight).mix(halo, 1 - coverage).with_alpha(coverage) * light.unhidden(point, @place)
}
