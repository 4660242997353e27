// A slider for a list that scrolls. A browser sets a slider as soon as a finger lands on it, before
// anyone can tell whether that finger has come to scroll. This one waits to see.
import browser

// A finger has to go this many pixels along a slider to be dragging it.
const drag_slack = 6.0

// `asked` is the latest value that the browser has offered for a finger that's undecided.
type Finger = undecided(x: F64, y: F64, asked: Int?) | sliding | scrolling

pub view Slider(label: Str, lowest: Int, highest: Int, setting: Int, on.set: Int) {
  var finger: Finger? = none

  fn offer(asked: Int) {
    match @finger {
      none | some(:sliding) => on.set(asked)
      some(:undecided(x, y, _)) => @finger = Finger.undecided(x, y, asked)
      some(:scrolling) => {}
    }
  }

  fn begin_sliding() {
    some(:undecided(_, _, asked)) = copy @finger else return
    @finger = Finger.sliding
    if asked is some(chosen) { on.set(chosen) }
  }

  fn land(event: BasicEvent) {
    (x, y) = place_of(event)
    @finger = Finger.undecided(x, y, none)
  }

  fn move(event: BasicEvent) {
    some(:undecided(from_x, from_y, _)) = copy @finger else return
    (x, y) = place_of(event)
    if (x - from_x).abs() > max((y - from_y).abs(), drag_slack) { begin_sliding() }
  }

  // A finger that scrolls is canceled as a pointer, but goes on working the slider as a touch.
  <input
    type="range"
    aria-label={label}
    min={lowest}
    max={highest}
    value={setting}
    on.input={offer(value)}
    on.touchstart={land(event)}
    on.touchmove={move(event)}
    on.pointerup={begin_sliding()}
    on.pointercancel={if @finger is not none { @finger = Finger.scrolling }}
    on.touchend={@finger = none}
    on.touchcancel={@finger = none}
  />
}

fn place_of(event: BasicEvent) -> (F64, F64) {
  touches = browser.event_of(event.handle)?.as<TouchEvent>() else panic("not a touch event")
  touch = touches.changed_touches[0]
  (touch.client_x, touch.client_y)
}
