// The stars, and the faint band of the galaxy behind them.
import gpu
import graphics { RenderPass }
import shading { Quad, Rgb, Vec2, exp, noise, random, rgb, sin, vec2 }
import ./light { Light }

const pixels_per_star = 800

pub fn draw(edit pass: RenderPass, light: Light) {
  view = light.camera.visible()
  shape = view.size / max(view.size.x, view.size.y)
  pass.fill(pixel => galaxy((pixel.uv - vec2(0.5, 0.5)) * shape))

  // The stars are so far away that they keep their places in the window when the view zooms.
  area = light.camera.window.x * light.camera.window.y
  star_count = (area / pixels_per_star).to_int_clamped(1, 5_000)
  pass.draw_quads(
    gpu.Buffer.filled_by(star_count, k => u32.wrap(k)),
    :add,
    star => Quad.square(view.top_left + star_place(star) * view.size, 4 / light.camera.scale),
    (pixel, star) => starlight(star, (pixel.uv - vec2(0.5, 0.5)).length() * 8, light.time).opaque(),
  )
}

fn galaxy(at: Vec2) -> Rgb {
  clouds = noise(at * 4 + vec2(3, 8)) * 0.55 + noise(at * 11) * 0.3 + noise(at * 29) * 0.15
  across = at.dot(vec2(0.55, -0.83)) + (clouds - 0.5) * 0.3
  band = exp(-across * across * 16) * clouds * clouds
  rgb(0.0012, 0.0018, 0.0055) + rgb(0.006, 0.014, 0.04).mix(rgb(0.035, 0.012, 0.04), clouds) * band
}

fn star_place(star: u32) -> Vec2 { vec2(random(star *% 4), random(star *% 4 +% 1)) }

// `distance` is in CSS pixels from the middle of the star. Most stars are very faint.
fn starlight(star: u32, distance: F32, time: F32) -> Rgb {
  (rank, warmth) = (random(star *% 4 +% 2), random(star *% 4 +% 3))
  brightness =
    (0.03 + rank.powi(3) * 0.15 + rank.powi(40) * 1.5) * (1 + sin(time + rank * 999) * 0.2)
  rgb(0.6, 0.75, 1).mix(rgb(1, 0.8, 0.6), warmth) * (brightness * exp(-distance * distance * 1.6))
}
