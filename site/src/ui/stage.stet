// The canvas, which turns pointers, the wheel and keys into commands.
import browser
import shading { Vec2, vec2 }
import extra/gestures { Motion }
import ../controls { Command }
import ../play
import ../session { pinch_delay }

// An arrow key moves the crosshair this many pixels.
const stride: F32 = 10

table arrow(key: Str) -> Vec2? {
  "ArrowLeft"  => vec2(-1, 0)
  "ArrowRight" => vec2(1, 0)
  "ArrowUp"    => vec2(0, -1)
  "ArrowDown"  => vec2(0, 1)
  else         => none
}

// When the latest finger landed anywhere on the page, unless one has lifted since.
var last_landing: F64? = none

// One finger of a pinch may be on a panel, where the canvas doesn't hear of it.
pub fn notice_landing(event: PointerEvent) {
  if not event.touch { return }
  if @last_landing is some(time) and event.time_stamp - time <= pinch_delay { play.send(:call_off) }
  @last_landing = event.time_stamp
}

pub fn notice_lift(event: PointerEvent) {
  if event.touch { @last_landing = none }
}

pub view Stage() {
  var pointers = gestures.Pointers.new()

  // The id of the pointer that began the present gesture.
  var owner: Int? = none

  // The crosshair is the keyboard's pointer, and the space bar is its button.
  var crosshair: Vec2? = none
  var is_space_down = false

  // A second finger makes a pinch, which ends whatever the first one was doing. Its own time says
  // whether it came soon enough for that to be forgotten, since a frame may be slow to come.
  fn press(event: PointerEvent) {
    if event.button != 0 { return }
    put_crosshair_away()
    @pointers.press(event)
    if @pointers.count() == 1 {
      @owner = event.id
      play.send(
        if event.touch { :touch(pixel(event), event.time_stamp) } else { :press(pixel(event)) }
      )
    } else {
      play.send(:tick(event.time_stamp))
      play.send(:call_off)
    }
  }

  // While a pointer or the space bar has a gesture, no other pointer may steer it or end it.
  fn steer(event: PointerEvent, command: Command) {
    if not @is_space_down and (@owner is none or @owner == event.id) { play.send(command) }
  }

  fn move(event: PointerEvent) {
    if @pointers.count() <= 1 { steer(event, :hover(pixel(event))) }
    if @pointers.move(event) is some(motion) { follow(motion) }
  }

  fn end(event: PointerEvent, command: Command) {
    steer(event, command)
    if @owner == event.id { @owner = none }
  }

  fn move_crosshair(step: Vec2) -> Vec2 {
    (width, height) = Window.size()
    window = vec2(F32(width), F32(height))
    to = ((@crosshair else window / 2) + step).max(Vec2.zero()).min(window)
    @crosshair = to
    play.send(:hover(to))
    to
  }

  fn put_crosshair_away() {
    if @crosshair is not none { play.send(:call_off) }
    (@crosshair, @is_space_down) = (none, false)
  }

  fn key_down(event: KeyEvent) {
    if event.ctrl or event.alt or event.meta or @pointers.count() > 0 { return }
    if arrow(event.key) is some(way) {
      from = move_crosshair(Vec2.zero())
      to = move_crosshair(way * stride)
      if @is_space_down { play.send(:drag(from, to)) }
    } else if event.key == " " {
      if not @is_space_down { play.send(:press(move_crosshair(Vec2.zero()))) }
      @is_space_down = true
    } else {
      zoom = gestures.key(event, 0.0, 0.0) else return
      at = move_crosshair(Vec2.zero())
      play.send(:zoom(at, at, F32(zoom.scale)))
    }

    event.prevent_default()
  }

  fn key_up(event: KeyEvent) {
    if event.key == "Tab" and @pointers.count() == 0 { _ = move_crosshair(Vec2.zero()) }
    if event.key == " " and @is_space_down {
      @is_space_down = false
      play.send(:release)
    }
  }

  <canvas
    role="application"
    aria-label="A ringed planet and its moons"
    tabindex="0"
    class.can-carry={play.intent is :carry(_) | :carry_gap(_)}
    class.can-follow={play.intent is :follow(_)}
    class.can-aim={play.intent is :pour | :sweep}
    class.can-place={play.intent is :place_moon}
    on.mount={await play.run(element)}
    on.pointerdown={press(event)}
    on.pointermove={move(event)}
    on.pointerup={
      @pointers.lift(event)
      end(event, :release)
    }
    // The card may have come up under a finger, and a browser would click whatever is there now.
    on.touchend={if play.intent is :follow(_) | :carry_gap(_) { event.prevent_default() }}
    on.pointercancel={
      @pointers.cancel(event)
      end(event, :call_off)
    }
    on.pointerleave={steer(event, :call_off)}
    on.wheel.prevent={follow(gestures.wheel(event, always_zooms: true))}
    on.keydown={key_down(event)}
    on.keyup={key_up(event)}
    on.blur={put_crosshair_away()}
  ></canvas>
  if @crosshair is some(at) {
    <p class="crosshair" style.left="{at.x}px" style.top="{at.y}px">
      <span>"Arrows move, Space presses, + and − zoom"</span>
    </p>
  }
}

fn follow(motion: Motion) {
  to = vec2(F32(motion.x), F32(motion.y))
  from = to - vec2(F32(motion.dx), F32(motion.dy))
  play.send(
    if motion.pointer_count == 1 { :drag(from, to) } else { :zoom(from, to, F32(motion.scale)) }
  )
}

fn pixel(event: PointerEvent) -> Vec2 { vec2(F32(event.x), F32(event.y)) }
