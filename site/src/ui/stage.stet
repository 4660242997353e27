// The canvas, which turns pointers and the wheel into commands, and hands keys to the crosshair.
import browser
import shading { Vec2, vec2 }
import extra/gestures { Motion }
import ../controls { Command }
import ../play
import ./crosshair { Crosshair }
import ./owner

pub view Stage() {
  var pointers = gestures.Pointers.new()

  // A second finger makes a pinch, which calls off whatever the first one was doing. Its own time
  // says whether it came soon enough for that to be forgotten, since a frame may be slow to come.
  fn press(event: PointerEvent) {
    if event.button != 0 { return }
    crosshair.put_away()
    @pointers.press(event)
    owner.give_to(owner.current.after_press(event.id, @pointers.count()))
    if owner.current is :pinch(_) {
      play.send(:tick(event.time_stamp))
      play.send(:call_off)
    } else if event.touch {
      play.send(:touch(pixel(event), event.time_stamp))
    } else {
      play.send(:press(pixel(event)))
    }
  }

  fn move(event: PointerEvent) {
    steer(event, :hover(pixel(event)))
    if @pointers.move(event) is some(motion) { move_view(motion) }
  }

  fn end(event: PointerEvent, command: Command) {
    steer(event, command)
    owner.give_to(owner.current.after_lift(event.id, @pointers.count()))
  }

  <canvas
    role="application"
    aria-label="A ringed planet and its moons"
    tabindex="0"
    class.can-carry={play.intent is :carry(_) | :carry_gap(_)}
    class.can-follow={play.intent is :follow(_)}
    class.can-aim={play.intent is :pour | :sweep}
    class.can-place={play.intent is :place_moon}
    on.mount={await play.run(element)}
    on.pointerdown={press(event)}
    on.pointermove={move(event)}
    on.pointerup={
      @pointers.lift(event)
      end(event, :release)
    }
    // The card may have come up under a finger, and a browser would click whatever is there now.
    on.touchend={if play.intent is :follow(_) | :carry_gap(_) { event.prevent_default() }}
    on.pointercancel={
      @pointers.cancel(event)
      end(event, :call_off)
    }
    on.pointerleave={steer(event, :call_off)}
    on.wheel.prevent={move_view(gestures.wheel(event, always_zooms: true))}
    on.keydown={crosshair.key_down(event)}
    on.keyup={crosshair.key_up(event)}
    on.blur={crosshair.put_away()}
  ></canvas>
  <Crosshair/>
}

fn steer(event: PointerEvent, command: Command) {
  if owner.current.admits_pointer(event.id) { play.send(command) }
}

fn move_view(motion: Motion) {
  to = vec2(F32(motion.x), F32(motion.y))
  from = to - vec2(F32(motion.dx), F32(motion.dy))
  play.send(
    if motion.pointer_count == 1 { :drag(from, to) } else { :zoom(from, to, F32(motion.scale)) }
  )
}

fn pixel(event: PointerEvent) -> Vec2 { vec2(F32(event.x), F32(event.y)) }
