// Thin lines that show what the pointer is about to do.
import gpu
import graphics { RenderPass }
import math { tau }
import shading { Quad, Rgb, Rgba, Vec2, cos, smoothstep, srgb, white }
import ../camera { angle_of }
import ../grid { inner_radius }
import ../moons { Moon }
import ../resonance
import ../ring { Ice }
import ./light { Light }

// A circle that has a bright bead for each of the ice's laps. The beads turn with the moon.
data Circle { radius: F32, beads: F32 }

// Shows the orbit of a moon, and all the lanes that keep time with it.
pub fn draw_lanes(edit pass: RenderPass, moon: Moon, opacity: F32, light: Light) {
  var circles = resonance.gaps_of(moon).map(gap => Circle {
    radius: F32(inner_radius + gap.lane) + 0.5,
    beads: F32(gap.ratio.ice_laps),
  })

  circles.push(Circle { radius: F32(moon.orbit), beads: 1 })
  (color, angle) = (srgb(moon.name.color).with_alpha(opacity), F32(moon.angle))
  pass.draw_quads(
    gpu.Buffer.of(circles),
    :alpha,
    circle => light.around_circle(circle.radius),
    (pixel, circle) => circle.color_at(pixel.position_2d(), color, angle, light),
  )
}

fn Circle.color_at(self, point: Vec2, color: Rgba, moon_angle: F32, light: Light) -> Rgba? {
  on_line = light.on_circle(point, @radius)
  if on_line == 0 { return none }
  bead =
    smoothstep(0.7, 1, cos((angle_of(light.camera.unproject(point)) - moon_angle) * @beads * tau))
  (color.rgb() * (0.9 + bead * 1.6)).with_alpha(color.a * on_line * (0.55 + bead * 0.45))
}

// Outlines the patch of the ring's plane that poured ice would land on.
pub fn draw_spout(edit pass: RenderPass, aim: Vec2, spread: F32, ice: Ice, light: Light) {
  draw_outline(edit pass, aim, spread, srgb(ice.color).mix(white, 0.15) * 2, 0, light)
}

// The broom's outline is dashed, since a white one alone would look like frost's.
pub fn draw_broom(edit pass: RenderPass, aim: Vec2, spread: F32, light: Light) {
  draw_outline(edit pass, aim, spread, white * 2.5, 8, light)
}

// With no dashes, the line is solid.
fn draw_outline(
  edit pass: RenderPass,
  aim: Vec2,
  spread: F32,
  color: Rgb,
  dashes: F32,
  light: Light,
) {
  pass.draw_quads(
    gpu.Buffer.of([aim]),
    :alpha,
    place => Quad.square(light.camera.project(place), spread * 1.5),
    (pixel, place) => {
      offset = light.camera.unproject(pixel.position_2d()) - place
      pixels_away = (offset.length() - spread).abs() / light.lanes_per_pixel(offset)
      dash = smoothstep(-0.1, 0.5, cos(angle_of(offset) * dashes * tau))

      // The line has a dark border, so that it shows on ice of its own color.
      (color * (smoothstep(1.4, 0.4, pixels_away) * dash)).with_alpha(
        smoothstep(3, 1.2, pixels_away) * 0.85
      )
    },
  )
}
