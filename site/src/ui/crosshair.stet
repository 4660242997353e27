// The keyboard's pointer. The arrows move it, and the space bar is its button.
import browser
import shading { Vec2, vec2 }
import extra/gestures
import ../play
import ./owner

// An arrow key moves the crosshair this many pixels.
const stride: F32 = 10

table arrow(key: Str) -> Vec2? {
  "ArrowLeft"  => vec2(-1, 0)
  "ArrowRight" => vec2(1, 0)
  "ArrowUp"    => vec2(0, -1)
  "ArrowDown"  => vec2(0, 1)
  else         => none
}

// This is none while the crosshair is put away.
var pixel: Vec2? = none

pub view Crosshair() {
  if @pixel is some(at) {
    <p class="crosshair" style.left="{at.x}px" style.top="{at.y}px">
      <span>"Arrows move, Space presses, + and − zoom"</span>
    </p>
  }
}

pub fn key_down(event: KeyEvent) {
  if event.ctrl or event.alt or event.meta or not owner.current.admits_keys() { return }
  if arrow(event.key) is some(way) {
    from = show()
    to = move_by(way * stride)
    if owner.current is :space_bar { play.send(:drag(from, to)) }
  } else if event.key == " " {
    if owner.current is :nobody { play.send(:press(show())) }
    owner.give_to(:space_bar)
  } else {
    zoom = gestures.key(event, 0.0, 0.0) else return
    at = show()
    play.send(:zoom(at, at, F32(zoom.scale)))
  }

  event.prevent_default()
}

pub fn key_up(event: KeyEvent) {
  if event.key == "Tab" and owner.current.admits_keys() { _ = show() }
  if event.key == " " and owner.current is :space_bar {
    owner.give_to(:nobody)
    play.send(:release)
  }
}

pub fn put_away() {
  if @pixel is not none { play.send(:call_off) }
  @pixel = none
  if owner.current is :space_bar { owner.give_to(:nobody) }
}

// These two return where the crosshair then is. It first appears in the middle of the window.
fn show() -> Vec2 { move_by(Vec2.zero()) }

fn move_by(step: Vec2) -> Vec2 {
  (width, height) = Window.size()
  window = vec2(F32(width), F32(height))
  to = ((@pixel else window / 2) + step).max(Vec2.zero()).min(window)
  @pixel = to
  play.send(:hover(to))
  to
}
