// A comet spirals in from far away and crumbles over the ring, leaving a streak of its ice.
import ./grid { inner_radius, outer_radius }
import ./ring { Ice }
import ./splash { Splash }

const flight_seconds = 10.0
const first_radius = 700.0

pub data Comet { ice: Ice, launched: F64, first_angle: F64, last_radius: F64 }

// The comets take turns with the colors, and their numbers scatter them around the ring.
pub fn Comet.new(number: Size, time: F64) -> Comet {
  span = F64(outer_radius - inner_radius - 50)
  Comet {
    ice: Ice.all[(number + 2) % 4],
    launched: time,
    first_angle: 0.3 + F64(number) * 0.382,
    last_radius: inner_radius + 20.0 + (0.85 + F64(number) * 0.618).floor_mod(1.0) * span,
  }
}

// This runs from 0.0 at the launch to 1.0 when nothing is left.
pub fn Comet.progress(self, time: F64) -> F64 { (time - @launched) / flight_seconds }

// Its radius and angle. It comes in steeply, and levels out as it nears its last lane.
pub fn Comet.position(self, progress: F64) -> (F64, F64) {
  radius = @last_radius + (first_radius - @last_radius) * (1.0 - progress).powi(3)
  (radius, @first_angle + progress * 0.62)
}

// What it sheds in one step of the ring.
pub fn Comet.debris(self, time: F64) -> Splash {
  progress = @progress(time)
  (radius, angle) = @position(progress)
  Splash { ice: @ice, radius, angle, spread: 8.0, depth: min((1.0 - progress) * 8.0, 2.0) }
}

test "every comet ends inside the ring" (number: u16) {
  (radius, _) = Comet.new(number, 0.0).position(1.0)
  expect inner_radius + 8.0 < radius < outer_radius - 8.0
}
