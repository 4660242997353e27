// The planet: a flat disc that's shaded as a ball, with belts of cloud and the ring's shadow.
import gpu
import graphics { RenderPass, Texture }
import shading {
  Quad, Rgb, Rgba, Vec2, Vec3, direction, exp, noise, rgb, saturate, sin, smoothstep, vec2, vec3,
}
import ../camera { angle_of }
import ../grid { planet_radius }
import ./ice
import ./light { Light, sunlight }

const air = rgb(0.25, 0.5, 1.0)

pub fn draw(edit pass: RenderPass, strip: Texture, light: Light) {
  pass.draw_quads(
    gpu.Buffer.of([F32(planet_radius)]),
    :premultiplied,
    radius => Quad.square(Vec2.zero(), radius * 1.25),
    (pixel, radius) => color_at(pixel.position_2d() / radius, strip, light),
  )
}

// `offset` is measured from the middle of the disc, in radii.
fn color_at(offset: Vec2, strip: Texture, light: Light) -> Rgba {
  normal = light.normal_of_ball(offset)
  from_middle = offset.length()
  coverage = light.coverage((1 - from_middle) * planet_radius)
  daylight = light.on_ball(normal)

  // The ring lights the night side faintly, and blue air shows at the rim.
  direct = sunlight * (daylight * 1.25) * through_ring(normal, strip, light)
  ringshine = rgb(0.014, 0.022, 0.075) * (1.5 - normal.z.abs())
  haze = air * (
    exp(-(from_middle - 1).abs() * (if from_middle < 1 { 14 } else { 38 }))
      * (0.03 + daylight * 0.7)
  )
  (clouds(normal, light.time) * (direct + ringshine) * coverage + haze).with_alpha(coverage)
}

// How much sunlight gets through the ring to a point on the planet. Each gap lets a stripe through.
fn through_ring(normal: Vec3, strip: Texture, light: Light) -> Rgb {
  to_plane = max(normal.z, 0) / -light.sun.z
  place = (normal.xy() + light.sun.xy() * to_plane) * planet_radius
  texel = ice.sample(strip, place.length(), angle_of(place), 0.6 + light.pixel * 2)

  // What's scattered on the way takes the color of the ice.
  clear = exp(-texel.a * 4)
  rgb(clear, clear, clear) + texel.rgb() * (0.06 * (1 - clear) / max(texel.a, 0.001))
}

// The belts are swept along by the planet's spin, and eddies ruffle their edges.
fn clouds(normal: Vec3, time: F32) -> Rgb {
  around = normal.xy().rotate(direction(time * 0.11))
  eddies = noise(around * 5 + vec2(normal.z * 21, 9)) * 0.026
    + noise(around * 15 + vec2(4, normal.z * 47)) * 0.011
  latitude = normal.z + eddies
  belts = noise(vec2(latitude * 11, 2.5)) * 0.65 + noise(vec2(latitude * 37, 7.5)) * 0.35
  warm = rgb(0.5, 0.26, 0.11).mix(rgb(0.95, 0.78, 0.52), smoothstep(0.2, 0.7, belts))
  warm.mix(rgb(0.16, 0.33, 0.48) * (0.5 + belts), smoothstep(0.76, 0.98, latitude.abs()))
}
