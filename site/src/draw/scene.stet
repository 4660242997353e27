// Draws one frame of the world, from far to near.
import browser
import graphics { Frame, RenderPass, Texture }
import shading { Vec2, black, exp, transparent, vec2 }
import ../controls { Settings }
import ../session { Session }
import ../splash { patch_spread }
import ../study { Study }
import ../world { World }
import ./guides
import ./ice
import ./light { Light }
import ./meetings
import ./planet
import ./satellites
import ./sky
import ./sparks

pub fn draw(canvas: HTMLCanvasElement, session: Session, settings: Settings) {
  var frame = Frame.new(canvas)
  light = Light.at(session.world.time, session.camera, frame.width)
  strip = ice.unroll(edit frame, session.world.ring, session.world.time)
  scene = frame.render_to_texture(frame.width, frame.height, transparent, (edit pass) => {
    pass.camera = session.camera.visible()
    draw_world(edit pass, session.world, strip, light)
    draw_hand(edit pass, session, settings, light)
    match session.study {
      some(study) => draw_following(edit pass, study, session.world, light)
      none => satellites.draw(edit pass, session.world.moons, light)
    }
  })

  streaked = blur(edit frame, scene, vec2(1, 0), threshold: 0.75)
  glow = blur(edit frame, streaked, vec2(0, 1))
  frame.render_to_screen(black, (edit pass) => pass.fill(pixel => {
    color = pixel.sample(scene, pixel.uv) + pixel.sample(glow, pixel.uv) * 0.22
    color.rgb().map(film_curve)
  }))
}

fn draw_world(edit pass: RenderPass, world: World, strip: Texture, light: Light) {
  sky.draw(edit pass, light)
  planet.draw(edit pass, strip, light)
  ice.draw(edit pass, strip, light)
  sparks.draw_glitter(edit pass, strip, world.time, light)
  sparks.draw_losses(edit pass, strip, world.time, light)
  if world.comet is some(comet) { sparks.draw_comet(edit pass, comet, world.time, light) }
}

// What the viewer is doing, or is about to do.
fn draw_hand(edit pass: RenderPass, session: Session, settings: Settings, light: Light) {
  intent = session.intent(settings)
  if session.moon_of_interest(settings) is some(moon) {
    guides.draw_lanes(edit pass, moon, if intent is :place_moon { 0.3 } else { 1 }, light)
  }

  aim = session.aim() else return
  if intent is :pour {
    guides.draw_spout(edit pass, aim, patch_spread, settings.ice, light)
  }

  if intent is :sweep { guides.draw_broom(edit pass, aim, patch_spread, light) }
  if session.is_pouring() {
    sparks.draw_shower(edit pass, aim, patch_spread, settings.ice, F32(session.clock), light)
  }
}

fn draw_following(edit pass: RenderPass, study: Study, world: World, light: Light) {
  moon = world.moons.get(study.id().moon) else panic("a study ends with its moon")
  go_under = meetings.go_under(study, moon, light)
  meetings.draw_line_to_moon(edit pass, study, world.time, light)
  if go_under { meetings.draw(edit pass, study, moon, world.time, light) }
  satellites.draw(edit pass, world.moons, light)
  if not go_under { meetings.draw(edit pass, study, moon, world.time, light) }
}

const glow_height = 200

// A small copy of a picture's light above a threshold, blurred one way. Blurring it both ways makes
// a glow.
fn blur(edit frame: Frame, picture: Texture, way: Vec2, threshold: F32 = 0) -> Texture {
  width = (glow_height * frame.width / frame.height).clamp(1, 1024)
  texel = way / vec2(F32(width), glow_height)
  frame.render_to_texture(width, glow_height, transparent, (edit pass) => pass.fill(pixel => {
    var sum = black
    for k in -6..=6 {
      color = picture.sample(pixel.uv + texel * F32(k)).rgb()
      sum += color.map(amount => max(amount - threshold, 0)) * exp(F32(k * k) / -14)
    }

    sum / 6.55
  }))
}

// Lets bright colors fade gently to white.
fn film_curve(amount: F32) -> F32 { 1 - exp(-amount * (1 + amount * 0.4)) }
