// Draws one frame of the world, from far to near.
import browser
import graphics { Frame }
import shading { Rgb, black, exp, transparent }
import ../camera { Camera }
import ../world { World }
import ./ice
import ./light { Light }
import ./sky

pub fn draw(canvas: HTMLCanvasElement, world: World, camera: Camera) {
  var frame = Frame.new(canvas)
  light = Light.at(world.time, camera, frame.width)
  strip = ice.unroll(edit frame, world.ring, world.time)
  scene = frame.render_to_texture(frame.width, frame.height, transparent, (edit pass) => {
    pass.camera = camera.visible()
    sky.draw(edit pass, light)
    ice.draw(edit pass, strip, light)
  })

  frame.render_to_screen(black, (edit pass) => {
    pass.fill(pixel => pixel.sample(scene, pixel.uv).rgb().map(film_curve))
  })
}

// Lets bright colors fade gently to white.
fn film_curve(amount: F32) -> F32 { 1 - exp(-amount * (1 + amount * 0.4)) }
