// What a moon does to the ice around a lane that keeps time with it. A steady push clears the gap,
// and a wake that follows the moon around rocks the ice on each side.
import ./grid { Border, Sector, inner_radius, lane_count, sector_count }
import ./orbit
import ./resonance { Gap }

// The push grows by this much for each lane inside a gap's reach, up to a limit.
const drift_per_lane = 2_000
const steepest = 8

// A wake dies away over this many lanes beyond the gap.
const wake_reach = 26
const spiral_wavelength = 9.0

// A gap's push is felt this many borders to each side of its lane.
pub fn reach(gap: Gap) -> Int {
  claim 1 <= result <= 19

  1 + gap.ratio.weight * (gap.moon.mass + 1) / 4
}

// This is 1 for the two borders of the gap's own lane.
fn distance(gap: Gap, border: Border) -> Int {
  if border > gap.lane { border - gap.lane } else { gap.lane + 1 - border }
}

fn steady_push(gap: Gap, border: Border) -> Int {
  // A moon always pushes ice out of the lane that keeps time with it, and never toward it.
  claim if border == gap.lane { result < 0 }
  claim if border == gap.lane + 1 { result > 0 }
  claim if border > gap.lane { result >= 0 } else { result <= 0 }

  strength = (reach(gap) + 1 - distance(gap, border)).clamp(0, steepest) * drift_per_lane
  if border > gap.lane { strength } else { -strength }
}

// The push of one gap along one border.
pub type Push { steady: Int, wake: Wake }
  claim @steady.abs() <= steepest * drift_per_lane

// What one gap adds to the drift of one cell, whatever other gaps there are.
pub spec fn felt(gap: Gap, border: Border, sector: Sector, time: F64) -> Int {
  if distance(gap, border) > reach(gap) + wake_reach { return 0 }
  steady_push(gap, border) + Wake.of(gap, border, time).at(sector)
}

// A border has the lanes `border - 1` and `border` on its two sides.
pub proof fn no_push_over_45_lanes_away(gap: Gap, border: Border, sector: Sector, time: F64) {
  claim if border - 1 < gap.lane - 45 or border > gap.lane + 45 {
    felt(gap, border, sector, time) == 0
  }
}

// The pushes that are felt at a border.
pub fn along(border: Border, gaps: [Gap], time: F64) -> List<Push> {
  // Every gap counts once, and nothing else does.
  claim every sector in 0..sector_count {
    result.sum(push => push.at(sector)) == gaps.sum(gap => felt(gap, border, sector, time))
  }

  // Each gap pushes ice out through both borders of its lane.
  claim every gap in gaps {
    (if border == gap.lane {
      any push in result { push.steady < 0 }
    })
      and (if border == gap.lane + 1 {
        any push in result { push.steady > 0 }
      })
  }

  // Nothing pushes ice that is far from every gap.
  claim if gaps.all(gap => (border - gap.lane).abs() > 45) { result.is_empty() }

  gaps
    .filter(gap => distance(gap, border) <= reach(gap) + wake_reach)
    .map(gap => Push { steady: steady_push(gap, border), wake: Wake.of(gap, border, time) })
}

// The drift that this adds to a sector.
pub fn Push.at(self, sector: Sector) -> Int {
  claim never panics

  @steady + @wake.at(sector)
}

// ## Wakes

// A wave along a border, which starts where the ice passes the moon. `start` is the angle from the
// moon to the first sector, and `direction` is 1.0 if the ice overtakes the moon or -1.0 if it
// lags. The wave has `crests` crests in a turn, and is gone after `1 / fade` turns.
type Wake {
  start: F64,
  direction: F64,
  height: F64,
  crests: F64,
  phase: F64 = 0.0,
  fade: F64 = 0.0,
}

fn Wake.of(gap: Gap, border: Border, time: F64) -> Wake {
  start = orbit.lane_angle(max(border - 1, 0), time) - gap.moon.angle
  lanes_from_moon = F64(inner_radius + border - gap.moon.orbit) - 0.5
  direction = -lanes_from_moon.sign()
  away = F64(distance(gap, border))
  height = F64(reach(gap)).sqrt() * min(1.0 - (away - F64(reach(gap))) / wake_reach, 1.0)

  // Ice that brushes past a moon bobs in and out for a while afterward. Nearer ice passes more
  // slowly, so its crests are closer together.
  if gap.ratio == :one_to_one {
    crests = F64(gap.moon.orbit) / (0.7 * lanes_from_moon.abs())
    return Wake {
      start,
      direction,
      height: height * 4_600.0,
      crests,
      fade: max(crests / 12.0, 2.0),
    }
  }

  // A distant moon raises a spiral with an arm for each of the ice's laps. It's strongest on the
  // side of the gap that faces the moon.
  faces_moon = (border > gap.lane) == (direction > 0.0)
  Wake {
    start,
    direction,
    height: height * (if faces_moon { 1_350.0 } else { 500.0 }),
    crests: F64(gap.ratio.ice_laps),
    phase: away / spiral_wavelength,
  }
}

fn Wake.at(self, sector: Sector) -> Int {
  since_moon = fraction((@start + F64(sector) / sector_count) * @direction)
  height = @height * max(1.0 - since_moon * @fade, 0.0)
  (height * ripple(since_moon * @crests + @phase)).to_int_clamped(-50_000, 50_000)
}

fn fraction(turns: F64) -> F64 { turns - turns.floor() }

// Two parabolas are near enough to a sine, and this is called for most cells at every step.
fn ripple(turns: F64) -> F64 {
  x = 0.5 - fraction(turns)
  8.0 * x * (1.0 - 2.0 * x.abs())
}

expect [0.0, 0.25, 0.5, 0.75, 1.25].map(ripple) == [0.0, 1.0, 0.0, -1.0, 1.0]
