// Finds room in the window for a label on each gap.
import shading { Vec2, vec2 }
import ./camera { Camera, polar }
import ./grid { Lane, inner_radius, lane_count, planet_radius }
import ./moons { Moons, Name }
import ./push
import ./resonance { Gap, GapId }
import ./ring { Ice, Ring }

// A label has a dot that sits in its gap, at `at`, and its words run off to one side. `angle` is
// how far around the ring that is.
pub data Mark { gap: Gap, at: Vec2, runs_left: Bool, angle: F32, is_open: Bool, is_followed: Bool }

// The label of the gap that's followed. It keeps the `angle` that it had, if it was in view. The
// other labels keep off the `meetings`, which are places in the ring's plane.
pub data Pin { id: GapId, angle: F32? = none, meetings: List<Vec2> = [] }

// A part of the window that something else is drawn over, such as a panel.
pub data Cover { middle: Vec2, size: Vec2 }

const label_size = vec2(84, 21)
const meeting_size = vec2(24, 24)
const tries = 96

// Each moon's labels gather around an angle of their own, so they stay put while it orbits.
table home_angle(name: Name) -> F32 {
  :mimas => 0.93
  :pan   => 0.56
  :janus => 0.42
  :atlas => 0.04
  :rhea  => 0.82
  :dione => 0.67
}

pub fn lay_out(
  moons: Moons,
  ring: Ring,
  camera: Camera,
  covers: [Cover],
  pin: Pin? = none,
) -> List<Mark> {
  // Every marked gap names a moon that is in the sky, and a Gap's own claim vouches for the ratio.
  claim every mark in result {
    any moon in moons.all { identical(mark.gap.moon, moon) }
  }

  // Each is at one of its own gap's places, as this camera sees them, and says how clear it is.
  claim every mark in result {
    any k in 0..tries {
      identical(place(mark.gap, k, camera, pin), some((mark.at, mark.runs_left, mark.angle)))
    }
  }

  claim every mark in result {
    mark.is_open == is_open(mark.gap, ring, ring.ledger().in_ring)
  }

  // None is under a panel, or on top of an earlier one.
  claim every k, mark in result { not is_taken(mark.at, mark.runs_left, result[..k], covers) }

  // While a gap is followed, only its moon's gaps are marked, and it alone is marked as followed.
  claim every mark in result {
    (pin is none or mark.gap.moon.name == pin?.id.moon)
      and mark.is_followed == (mark.gap.id() == pin?.id)
  }

  // Otherwise, a gap goes unmarked only if each of its places is out of view or taken.
  claim every gap in resonance.gaps(moons) {
    if pin is none or gap.moon.name == pin?.id.moon {
      is_marked_if_possible(gap, result, camera, covers, pin)
    }
  }

  var marks = List<Mark>()
  (gaps, in_ring) = (to_mark(moons, pin), ring.ledger().in_ring)
  for done, gap in gaps {
    invariant every earlier in gaps[..done] {
      is_marked_if_possible(earlier, marks, camera, covers, pin)
    }

    (at, runs_left, angle) = find_room(gap, marks, camera, covers, pin) else continue
    is_followed = gap.id() == pin?.id
    marks.push(Mark {
      gap,
      at,
      runs_left,
      angle,
      is_open: is_open(gap, ring, in_ring),
      is_followed,
    })
  }

  marks
}

// The followed gap has the first choice of places.
fn to_mark(moons: Moons, pin: Pin?) -> List<Gap> {
  all = resonance.gaps(moons)
  id = pin?.id else return all
  all.filter(gap => gap.id() == id)
    + all.filter(gap => gap.moon.name == id.moon and gap.ratio != id.ratio)
}

spec fn is_marked_if_possible(
  gap: Gap,
  marks: [Mark],
  camera: Camera,
  covers: [Cover],
  pin: Pin?,
) -> Bool {
  (any mark in marks { identical(mark.gap, gap) }) or has_no_room(gap, marks, camera, covers, pin)
}

spec fn has_no_room(gap: Gap, marks: [Mark], camera: Camera, covers: [Cover], pin: Pin?) -> Bool {
  every k in 0..tries {
    if place(gap, k, camera, pin) is some((at, runs_left, _)) {
      is_taken(at, runs_left, marks, covers)
    }
  }
}

// How wide a moon's labels are drawn, from the far side of the dot to the end of the words.
table label_width(name: Name) -> F32 {
  :mimas           => 77
  :janus or :dione => 74
  :atlas or :rhea  => 70
  :pan             => 64
}

// Whether a press here is on the label. It may miss by two pixels.
pub fn Mark.is_under(self, pixel: Vec2) -> Bool {
  offset = pixel - @at
  along = if @runs_left { -offset.x } else { offset.x }
  -6 <= along <= label_width(@gap.moon.name) - 2 and offset.y.abs() <= label_size.y / 2
}

// The dot is drawn on a whole pixel, which may be a lane or two off. This is the nearest place that
// is really in its lane.
pub fn Mark.dot_in_lane(self, camera: Camera) -> Vec2 {
  (drawn, inner) = (camera.unproject(camera.from_window(@at)), F32(inner_radius + @gap.lane))
  radius = drawn.length().clamp(inner + 0.1, inner + 0.9)
  camera.to_window(camera.project(drawn.normalize_or_zero() * radius))
}

pub fn Mark.label(self) -> Text { @gap.id().label() }

fn find_room(
  gap: Gap,
  taken: [Mark],
  camera: Camera,
  covers: [Cover],
  pin: Pin?,
) -> (Vec2, Bool, F32)? {
  for k in 0..tries {
    (at, runs_left, angle) = place(gap, k, camera, pin) else continue
    if not is_taken(at, runs_left, taken, covers) { return (at, runs_left, angle) }
  }

  none
}

// A gap's places go back and forth along it, ever farther from the home angle. This gives where the
// dot would be, whether the words would run left and the angle, unless that's on the planet, out of
// view or on a meeting.
fn place(gap: Gap, k: Int, camera: Camera, pin: Pin?) -> (Vec2, Bool, F32)? {
  pinned = if gap.id() == pin?.id { pin?.angle } else { none }
  detour = F32((k + 1) / 2) / tries * (if k % 2 == 0 { 1 } else { -1 })
  angle = (pinned else home_angle(gap.moon.name)) + detour
  point = camera.project(polar(F32(inner_radius + gap.lane) + 0.5, angle))
  at = camera.to_window(point).map(shading.round)
  runs_left = point.x < 0
  is_in_view = point.length() > planet_radius + 6 and fits(middle_of(at, runs_left), camera.window)
  if is_in_view and not hides_meeting(gap, middle_of(at, runs_left), camera, pin) {
    (at, runs_left, angle)
  } else {
    none
  }
}

// The followed label may, since it mustn't jump from under the pointer.
fn hides_meeting(gap: Gap, middle: Vec2, camera: Camera, pin: Pin?) -> Bool {
  pin is some(followed)
    and gap.id() != followed.id
    and followed.meetings.any(
      meeting => overlaps(middle, camera.to_window(camera.project(meeting)), meeting_size)
    )
}

fn is_taken(at: Vec2, runs_left: Bool, marks: [Mark], covers: [Cover]) -> Bool {
  middle = middle_of(at, runs_left)
  marks.any(mark => overlaps(middle, middle_of(mark.at, mark.runs_left), label_size))
    or covers.any(cover => overlaps(middle, cover.middle, cover.size))
}

fn middle_of(at: Vec2, runs_left: Bool) -> Vec2 {
  at + vec2((label_size.x / 2 - 5) * (if runs_left { -1 } else { 1 }), 0)
}

fn fits(middle: Vec2, window: Vec2) -> Bool {
  (from_center, room) = ((middle - window / 2).abs(), (window - label_size) / 2)
  from_center.x <= room.x and from_center.y <= room.y
}

// Whether a label would overlap a box of this size. Both are given by their middles.
fn overlaps(label: Vec2, box: Vec2, size: Vec2) -> Bool {
  (apart, needed) = ((label - box).abs(), (label_size + size) / 2)
  apart.x < needed.x and apart.y < needed.y
}

// A gap is open once its lane has less than half as much ice as one of its banks. A wider gap may
// have cleared those too, so it's also open with less than a tenth of the ring's average.
pub fn is_open(gap: Gap, ring: Ring, in_ring: Int) -> Bool {
  left = ice_in_lane(gap.lane, ring)
  inner_bank = max(gap.lane - push.reach(gap), 0)
  outer_bank = min(gap.lane + push.reach(gap), lane_count - 1)
  left * 2 < max(ice_in_lane(inner_bank, ring), ice_in_lane(outer_bank, ring))
    or left * 10 * lane_count < in_ring
}

fn ice_in_lane(lane: Lane, ring: Ring) -> Int { Ice.all.sum(ice => ring.lane_grains(ice, lane)) }
