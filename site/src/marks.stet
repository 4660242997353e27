// Finds room in the window for a label on each gap.
import shading { Vec2, vec2 }
import ./camera { Camera, polar }
import ./grid { Lane, inner_radius, lane_count, planet_radius }
import ./moons { Moons, Name }
import ./push
import ./resonance { Gap }
import ./ring { Ice, Ring }

// A label has a dot that sits in its gap, at `at`, and its words run off to one side.
pub data Mark { gap: Gap, at: Vec2, runs_left: Bool, is_open: Bool }

const label_size = vec2(84, 21)
const tries = 96

// Each moon's labels gather around an angle of their own, so they stay put while it orbits.
table home_angle(name: Name) -> F32 {
  :mimas => 0.93
  :pan   => 0.56
  :janus => 0.42
  :atlas => 0.04
  :rhea  => 0.82
  :dione => 0.67
}

// A gap goes unmarked only if no free place on it is in view.
pub fn lay_out(moons: Moons, ring: Ring, camera: Camera) -> List<Mark> {
  // Every marked gap names a moon that is in the sky, and a Gap's own claim vouches for the ratio.
  claim every mark in result {
    any moon in moons.all { identical(mark.gap.moon, moon) }
  }

  var marks = List<Mark>()
  for gap in resonance.gaps(moons) {
    (at, runs_left) = find_room(gap, marks, camera) else continue
    marks.push(Mark { gap, at, runs_left, is_open: is_open(gap, ring) })
  }

  marks
}

pub fn Mark.label(self) -> Text { "{@gap.moon.name.title} {@gap.ratio.label()}" }

// The search goes back and forth along the gap, ever farther from the home angle.
fn find_room(gap: Gap, taken: [Mark], camera: Camera) -> (Vec2, Bool)? {
  for k in 0..tries {
    detour = F32((k + 1) / 2) / tries * (if k % 2 == 0 { 1 } else { -1 })
    point =
      camera.project(polar(F32(inner_radius + gap.lane) + 0.5, home_angle(gap.moon.name) + detour))
    at = camera.to_window(point).map(shading.round)
    runs_left = point.x < 0
    middle = middle_of(at, runs_left)
    if point.length() > planet_radius + 6
        and fits(middle, camera.window)
        and not taken.any(mark => overlaps(middle, middle_of(mark.at, mark.runs_left))) {
      return (at, runs_left)
    }
  }

  none
}

fn middle_of(at: Vec2, runs_left: Bool) -> Vec2 {
  at + vec2((label_size.x / 2 - 5) * (if runs_left { -1 } else { 1 }), 0)
}

fn fits(middle: Vec2, window: Vec2) -> Bool {
  (from_center, room) = ((middle - window / 2).abs(), (window - label_size) / 2)
  from_center.x <= room.x and from_center.y <= room.y
}

fn overlaps(a: Vec2, b: Vec2) -> Bool {
  (a.x - b.x).abs() < label_size.x and (a.y - b.y).abs() < label_size.y
}

// A gap is open once its lane has less than half as much ice as one of its banks.
fn is_open(gap: Gap, ring: Ring) -> Bool {
  inner_bank = max(gap.lane - push.reach(gap), 0)
  outer_bank = min(gap.lane + push.reach(gap), lane_count - 1)
  grains_in(gap.lane, ring) * 2 < max(grains_in(inner_bank, ring), grains_in(outer_bank, ring))
}

fn grains_in(lane: Lane, ring: Ring) -> Int { Ice.all.sum(ice => ring.lane_grains(ice, lane)) }
