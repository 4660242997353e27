// What the viewer can ask for: settings that last, and commands that happen once.
import shading { Vec2 }
import ./moons { Mass, Name, Orbit }
import ./ring { Ice }

pub table Pace | speed: F64 {
  paused       | 0.0
  normal       | 1.0
  fast         | 3.0
}

// `ice` stays as it was while the broom is out, for a press that's still pouring. `spotlight` is a
// moon whose lanes are shown even though the pointer isn't on it.
pub data Settings {
  ice: Ice = :aqua,
  has_broom: Bool = false,
  pace: Pace = :normal,
  is_from_above: Bool = false,
  has_labels: Bool = true,
  has_comets: Bool = true,
  spotlight: Name? = none,
}

// The places here are in the window, and the times are the page's, in milliseconds.
pub type Command =
  // The pointer has moved, whether it's pressed or not.
  | hover(Vec2)
  // The mouse, a pen or the space bar presses.
  | press(Vec2)
  // A finger presses, and may be the first of a pinch.
  | touch(at: Vec2, time: F64)
  // No second finger had landed by this time.
  | tick(time: F64)
  | release
  // There's no longer one pointer to follow: a pinch has begun, or the pointer has left the picture
  // or been interrupted. Any press ends without its release, so it places and removes no moon, and
  // what a waiting finger has kept back is dropped.
  | call_off
  // One pointer has moved while it's pressed, which pans if the press has nothing else to do.
  | drag(from: Vec2, to: Vec2)
  // This is a pinch, a turn of the wheel or a key.
  | zoom(from: Vec2, to: Vec2, factor: F32)
  | add_moon
  | set_orbit(Name, Orbit)
  | set_mass(Name, Mass)
  | remove(Name)
  | next_gap
  | stop_following
  | empty
  | start_over
