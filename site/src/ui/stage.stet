// The canvas, which turns pointers and the wheel into commands.
import browser
import shading { Vec2, vec2 }
import extra/gestures { Motion }
import ../play

pub view Stage() {
  var pointers = gestures.Pointers.new()

  // A second finger makes a pinch, which ends whatever the first one was doing.
  fn press(event: PointerEvent) {
    if event.button != 0 { return }
    @pointers.press(event)
    play.send(if @pointers.count() == 1 { :press(pixel(event)) } else { :leave })
  }

  fn move(event: PointerEvent) {
    if @pointers.count() <= 1 { play.send(:hover(pixel(event))) }
    if @pointers.move(event) is some(motion) { follow(motion) }
  }

  <canvas
    role="img"
    aria-label="A ringed planet and its moons"
    class.can-carry={play.intent is :carry(_)}
    class.can-pour={play.intent is :pour}
    class.can-place={play.intent is :place_moon}
    on.mount={await play.run(element)}
    on.pointerdown={press(event)}
    on.pointermove={move(event)}
    on.pointerup={
      @pointers.lift(event)
      play.send(:release)
    }
    on.pointercancel={
      @pointers.cancel(event)
      play.send(:leave)
    }
    on.pointerleave={play.send(:leave)}
    on.wheel.prevent={follow(gestures.wheel(event, always_zooms: true))}
  ></canvas>
}

fn follow(motion: Motion) {
  to = vec2(F32(motion.x), F32(motion.y))
  from = to - vec2(F32(motion.dx), F32(motion.dy))
  play.send(
    if motion.pointer_count == 1 { :drag(from, to) } else { :zoom(from, to, F32(motion.scale)) }
  )
}

fn pixel(event: PointerEvent) -> Vec2 { vec2(F32(event.x), F32(event.y)) }
