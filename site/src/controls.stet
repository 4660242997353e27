// What the viewer can ask for: settings that last, and commands that happen once.
import shading { Vec2 }
import ./moons { Mass, Name, Orbit }
import ./ring { Ice }

pub table Pace | speed: F64 {
  paused       | 0.0
  normal       | 1.0
  fast         | 3.0
}

// `ice` stays as it was while the broom is out, for a press that's still pouring. `spotlight` is a
// moon whose lanes are shown even though the pointer isn't on it.
pub data Settings {
  ice: Ice = :aqua,
  has_broom: Bool = false,
  pace: Pace = :normal,
  is_from_above: Bool = false,
  has_labels: Bool = true,
  has_comets: Bool = true,
  spotlight: Name? = none,
}

// The places here are in the window. A `drag` is one pointer moving while it's pressed, and a
// `zoom` is a pinch or a turn of the wheel. A `touch` is a press by a finger, and a `tick` says
// that no second finger had landed by then. Their times are the page's, in milliseconds.
pub type Command =
  | hover(Vec2)
  | press(Vec2)
  | touch(at: Vec2, time: F64)
  | tick(time: F64)
  | release
  | leave
  | drag(from: Vec2, to: Vec2)
  | zoom(from: Vec2, to: Vec2, factor: F32)
  | add_moon
  | set_orbit(Name, Orbit)
  | set_mass(Name, Mass)
  | remove(Name)
  | next_gap
  | stop_following
  | empty
  | start_over
