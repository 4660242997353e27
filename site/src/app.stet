// The page.
import browser
import shading { Vec2, vec2 }
import ./play

view Page() {
  <main>
    <Sky/>
    if play.has_gpu == false { <p>"This page needs WebGPU."</p> }
  </main>
}

view Sky() {
  <canvas
    role="img"
    aria-label="A ringed planet and its moons"
    class.can-carry={play.intent is :carry(_)}
    class.can-pour={play.intent is :pour}
    class.can-place={play.intent is :place_moon}
    on.mount={await play.run(element)}
    on.pointerdown={if event.button == 0 { play.send(:press(pixel(event))) }}
    on.pointermove={play.send(:hover(pixel(event)))}
    on.pointerup={play.send(:release)}
    on.pointercancel={play.send(:leave)}
    on.pointerleave={play.send(:leave)}
  ></canvas>
}

fn pixel(event: PointerEvent) -> Vec2 { vec2(F32(event.x), F32(event.y)) }
