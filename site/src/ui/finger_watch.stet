// Watches for fingers anywhere on the page. One finger of a pinch may be on a panel, where the
// canvas doesn't hear of it.
import browser
import ../play
import ../session { pinch_delay }

// When the latest finger landed, unless one has lifted since.
var last_landing: F64? = none

pub fn notice_landing(event: PointerEvent) {
  if not event.touch { return }
  if @last_landing is some(time) and event.time_stamp - time <= pinch_delay { play.send(:call_off) }
  @last_landing = event.time_stamp
}

pub fn notice_lift(event: PointerEvent) {
  if event.touch { @last_landing = none }
}
