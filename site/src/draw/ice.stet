// Draws the ring. Its cells are first unrolled into a *strip*: a texture with a row for each lane
// and the angle running along it. A texel has the ice's color times its depth, and then the depth.
import gpu
import graphics { Frame, RenderPass, Texture }
import shading {
  Rgb, Rgba, Vec2, Vec4, exp, fract, noise, rgb, smoothstep, srgb, transparent, vec2, vec4,
}
import ../camera { angle_of }
import ../grid { inner_radius, lane_count, outer_radius, sector_count }
import ../layer { Grains }
import ../orbit
import ../ring { Ice, Ring, usual_depth }
import ./light { Light, sunlight }

const strip_width = 1024

pub fn lane_angles(time: F64) -> gpu.Buffer<F32> {
  gpu.Buffer.of(List.filled_by(lane_count, lane => F32(orbit.lane_angle(lane, time))))
}

pub fn unroll(edit frame: Frame, ring: Ring, time: F64) -> Texture {
  angles = lane_angles(time)
  [frost, amber, rose, aqua] = ring.layers.map(layer => gpu.Buffer.of(layer.cells)) else never
  frame.render_to_texture(strip_width, lane_count, transparent, (edit pass) => {
    pass.fill_with_alpha(:replace, pixel => {
      lane = min(pixel.row(), lane_count - 1)
      along = fract(pixel.uv.x - angles.items()[lane])
      depths = vec4(
        depth(frost, lane, along),
        depth(amber, lane, along),
        depth(rose, lane, along),
        depth(aqua, lane, along),
      )
      total = (depths.x + depths.y + depths.z + depths.w) * clumps(lane, along)
      (blend(depths) * total).with_alpha(total)
    })
  })
}

const palette = [
  srgb(Ice.frost.color),
  srgb(Ice.amber.color),
  srgb(Ice.rose.color),
  srgb(Ice.aqua.color),
]

// Cubing favors the commonest color, which keeps mixtures from all turning gray.
fn blend(depths: Vec4) -> Rgb {
  cubes = depths * depths * depths
  weights = cubes / max(cubes.x + cubes.y + cubes.z + cubes.w, 1e-18)
  palette[0] * weights.x + palette[1] * weights.y + palette[2] * weights.z + palette[3] * weights.w
}

// The depth of one color between two sectors, where 1.0 is the usual depth.
fn depth(cells: gpu.Buffer<Grains>, lane: Int, along: F32) -> F32 {
  position = along * sector_count + (sector_count - 0.5)
  sector = position.to_int_clamped(0, 2 * sector_count)
  here = F32(cells.items()[lane * sector_count + sector % sector_count])
  next = F32(cells.items()[lane * sector_count + (sector + 1) % sector_count])
  (here + (next - here) * fract(position)) / usual_depth
}

// A grain that's finer than the cells, and goes around with its lane so that the eye can follow it.
fn clumps(lane: Int, along: F32) -> F32 {
  around = shading.direction(along * 6.2831853)
  0.9 + noise(around * 30 + vec2(F32(lane) * 51.3, 0)) * 0.2
}

// The strip's texel for a radius and an angle, averaged across `blur` lanes.
pub fn sample(strip: Texture, radius: F32, angle: F32, blur: F32) -> Rgba {
  var sum = transparent
  for k in 0..4 {
    lane = radius - inner_radius + blur * (F32(k) - 1.5) / 4
    within = smoothstep(-0.5, 0.5, lane) * smoothstep(0.5, -0.5, lane - lane_count)
    sum += strip.sample(vec2(fract(angle), lane / lane_count)) * within
  }

  sum / 4
}

pub fn draw(edit pass: RenderPass, strip: Texture, light: Light) {
  pass.fill_with_alpha(:alpha, pixel => {
    place = light.camera.unproject(pixel.position_2d())
    radius = place.length()
    if not (inner_radius - 2 < radius < outer_radius + 2) { return transparent }

    blur = light.lanes_per_pixel(place)
    texel = sample(strip, radius, angle_of(place), blur)
    depth = max(texel.a, 0) * grooves(radius, blur)
    color = texel.rgb() / max(texel.a, 1e-5)
    opacity = (1 - exp(-depth * (1.6 + depth * 2))) * light.unhidden(pixel.position_2d(), place)
    (color * shine(place, light) * (0.14 + 1.8 * depth * depth / (3.4 + depth * depth))).with_alpha(
      opacity
    )
  })
}

// Ice is brightest on the side toward the sun, and the planet's shadow leaves only a blue glimmer.
fn shine(place: Vec2, light: Light) -> Rgb {
  sunward = place.normalize_or_zero().dot(light.sun.xy())
  rgb(0.03, 0.04, 0.08) + sunlight * (light.past_planet(place) * (0.85 + sunward * 0.3))
}

// Fine ringlets at two scales. Each fades out before it's too narrow for a pixel.
fn grooves(radius: F32, blur: F32) -> F32 {
  var sum: F32 = 1
  for width in [F32(1.5), 0.45] {
    sum += (noise(vec2(radius / width, width)) - 0.5) * 0.4
      * smoothstep(width * 1.3, width * 0.4, blur)
  }

  sum
}
