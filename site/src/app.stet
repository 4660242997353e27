// The page: it runs the world, and draws it on each frame.
import browser
import gpu
import graphics
import shading { vec2 }
import ./camera { Camera }
import ./draw/scene
import ./world { World }

var screen: HTMLCanvasElement? = none
var has_gpu: Bool? = none

// A browser may take its GPU away, as after a long sleep, and then have none for a while.
task find_gpu {
  loop {
    @has_gpu = await gpu.start()
    if @has_gpu == true {
      await gpu.lost()
      @has_gpu = none
    }

    await sleep(2s)
  }
}

task play {
  run while @screen is some(canvas)

  var world = World()
  var last_frame = await Window.next_frame()
  loop {
    now = await Window.next_frame()

    // A hidden tab gets no frames, so the gap is limited.
    seconds = min(now - last_frame, 100.0) / 1000.0
    last_frame = now
    if @has_gpu != true { continue }

    world.advance(seconds)
    graphics.resize_to_display(canvas)
    window = vec2(F32(max(canvas.client_width, 1)), F32(max(canvas.client_height, 1)))
    scene.draw(canvas, world, Camera.framing(window))
  }
}

view Page() {
  <main>
    <canvas
      role="img"
      aria-label="A ringed planet and its moons"
      on.mount={@screen = element}
    ></canvas>
    if @has_gpu == false { <p>"This page needs WebGPU."</p> }
  </main>
}
