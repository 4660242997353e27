// Points of light: the ring's glitter, ice that's lost at its edges, poured ice and comets. They're
// only for show. None has any state, since its number and the time say where it is.
import gpu
import graphics { RenderPass, Texture }
import shading {
  Quad, Rgb, Rgba, Vec2, direction, exp, fract, random, saturate, sin, smoothstep, srgb, vec2,
  white,
}
import ../camera { polar }
import ../comet { Comet }
import ../grid { inner_radius, lane_count, outer_radius, planet_radius }
import ../ring { Ice }
import ./ice
import ./light { Light }

// `point` is in the picture, and `size` is in CSS pixels.
data Spark { point: Vec2, size: F32, color: Rgb }

// Glints ride around with their lanes, and show wherever there's ice.
pub fn draw_glitter(edit pass: RenderPass, strip: Texture, time: F64, light: Light) {
  angles = ice.lane_angles(time)
  draw(edit pass, light, gpu.Buffer.filled_by(16_000, k => {
    lane = k % lane_count
    (radius, angle) = (F32(inner_radius + lane) + chance(k, 0), angles.items()[lane] + chance(k, 1))
    (texel, place) = (ice.sample(strip, radius, angle, 0), polar(radius, angle))
    flash = saturate(sin(light.time * (0.5 + chance(k, 2)) + chance(k, 3) * 99)).powi(30)
    brightness = (0.1 + flash * chance(k, 4).powi(6) * 5) * light.past_planet(place)
    color = (texel.rgb() / max(texel.a, 0.3)).mix(white * saturate(texel.a), 0.4)
    spark_at(place, 0.9, color * brightness, light)
  }))
}

// Ice streams in from the inner edge and out from the outer one. The deeper it is there, the more
// is being lost, and the brighter the stream.
pub fn draw_losses(edit pass: RenderPass, strip: Texture, time: F64, light: Light) {
  angles = ice.lane_angles(time)
  draw(edit pass, light, gpu.Buffer.filled_by(5_000, k => {
    falls = k % 3 == 0
    lane = if falls { 0 } else { lane_count - 1 }
    (edge, angle) = (F32(inner_radius + lane) + 0.5, angles.items()[lane] + chance(k, 0))
    age = fract(light.time * 0.14 + chance(k, 1))
    journey: F32 = if falls { planet_radius - inner_radius } else { 12 + chance(k, 2).powi(3) * 70 }
    place = polar(edge + journey * age * age, angle - journey * age * age * 0.0007)
    color = ice.sample(strip, edge, angle, 0).rgb() * (0.2 + light.past_planet(place))
    spark_at(place, 0.9, color * (smoothstep(0, 0.2, age) * (1 - age) * chance(k, 3) * 1.8), light)
  }))
}

// A shower that falls onto the place where ice is being poured.
pub fn draw_shower(
  edit pass: RenderPass,
  aim: Vec2,
  spread: F32,
  poured: Ice,
  clock: F32,
  light: Light,
) {
  color = srgb(poured.color)
  draw(edit pass, light, gpu.Buffer.filled_by(260, k => {
    age = fract(clock * (1.2 + chance(k, 0)) + chance(k, 1))
    landing = aim + direction(chance(k, 2) * 99) * (spread * chance(k, 3) * age)
    point = light.camera.project(landing) - vec2(0, 70 * (1 - age * age))
    Spark { point, size: 0.8 + chance(k, 4), color: color * (age * 1.8) }
  }))
}

// The tail is made of the places where the comet has been, which scatter as they age.
pub fn draw_comet(edit pass: RenderPass, comet: Comet, time: F64, light: Light) {
  (progress, color) = (comet.progress(time), srgb(comet.ice.color))
  sparks = List.filled_by(500, k => {
    age = fract(light.time * 0.45 + chance(k, 0))
    shed_at = progress - F64(age) * 0.2
    (radius, angle) = comet.position(shed_at)
    scatter = direction(chance(k, 1) * 99) * (chance(k, 2) * (2 + age * 22))
    brightness = (1 - age).powi(2) * flare(F32(shed_at)) * 1.5
    spark_at(
      polar(F32(radius), F32(angle)) + scatter,
      0.8 + chance(k, 3),
      color * brightness,
      light,
    )
  })

  (radius, angle) = comet.position(progress)
  head = polar(F32(radius), F32(angle))
  brightness = flare(F32(progress))
  glow = [
    spark_at(head, 20, color * (brightness * 0.6), light),
    spark_at(head, 3.5, white * (brightness * 5), light),
  ]
  draw(edit pass, light, gpu.Buffer.of(sparks + glow))
}

// A comet fades in as it arrives, and out as it's used up.
fn flare(progress: F32) -> F32 { smoothstep(0, 0.08, progress) * smoothstep(1, 0.8, progress) }

// Each spark has eight random numbers of its own.
fn chance(spark: Int, which: Int) -> F32 { random(spark *% 8 +% which) }

fn spark_at(place: Vec2, size: F32, color: Rgb, light: Light) -> Spark {
  point = light.camera.project(place)
  Spark { point, size, color: color * light.unhidden(point, place) }
}

fn draw(edit pass: RenderPass, light: Light, sparks: gpu.Buffer<Spark>) {
  // Sparks grow a little as the view closes in, but much less than the ring does.
  lanes_per_size = 2.0 / light.camera.scale.sqrt()
  pass.draw_quads(
    sparks,
    :add,
    spark => Quad.square(spark.point, spark.size * lanes_per_size),
    (pixel, spark) => spark.color.with_alpha(
      exp((pixel.uv - vec2(0.5, 0.5)).length_squared() * -30)
    ),
  )
}
