// The two markers that circle while a gap is followed, and the places where they meet its moon.
import shading { Vec2 }
import ./camera { polar }
import ./grid { Lane, lane_count }
import ./orbit { lane_radius, turns_per_second }
import ./study { Study }

pub const lanes_apart = 8
const meetings_shown = 12

// It makes `pace` turns for each of the moon's, and the moon has made `moon_turns` since the two
// were in line at `start_angle`.
pub type Marker { pub readonly lane: Lane, pace: F64, start_angle: F64, moon_turns: F64 }

// This one goes at exactly the ratio's speed, which is that of some place across its lane.
pub fn bright(study: Study, time: F64) -> Marker {
  ratio = study.start.ratio
  Marker.of(study, time, study.start.lane, F64(ratio.ice_laps) / F64(ratio.moon_laps))
}

pub fn grey(study: Study, time: F64) -> Marker {
  outward = study.start.lane + lanes_apart
  lane = if outward < lane_count { outward } else { study.start.lane - lanes_apart }
  moon_speed = turns_per_second(F64(study.start.moon.orbit))
  Marker.of(study, time, lane, turns_per_second(lane_radius(lane)) / moon_speed)
}

fn Marker.of(study: Study, time: F64, lane: Lane, pace: F64) -> Marker {
  Marker { lane, pace, start_angle: study.start.moon.angle, moon_turns: study.moon_turns(time) }
}

pub fn Marker.turns(self) -> F64 { @moon_turns * @pace }

pub fn Marker.angle(self) -> F64 { (@start_angle + @turns()).floor_mod(1.0) }

// A place on the marker's lane, in the ring's plane.
pub fn Marker.place(self, angle: F64) -> Vec2 { polar(F32(lane_radius(@lane)), F32(angle)) }

pub fn Marker.stays_with_moon(self) -> Bool { @pace == 1.0 }

// The angles of the next meetings, with the soonest first. One that stays with its moon has none.
pub fn Marker.next_meetings(self) -> List<F64> {
  if @stays_with_moon() { return [] }
  List.filled_by(meetings_shown, k => @angle_of_meeting(@meetings().floor() + F64(k + 1)))
}

// The angle of the latest meeting, and how many turns the moon has made since. Lining up isn't one.
pub fn Marker.last_meeting(self) -> (F64, F64)? {
  latest = @meetings().floor()
  if latest < 1.0 { return none }
  (@angle_of_meeting(latest), @moon_turns - latest / @gain())
}

// They meet whenever one has gained a whole turn on the other.
fn Marker.gain(self) -> F64 { (@pace - 1.0).abs() }

fn Marker.meetings(self) -> F64 { @moon_turns * @gain() }

fn Marker.angle_of_meeting(self, count: F64) -> F64 {
  (@start_angle + count / @gain()).floor_mod(1.0)
}
