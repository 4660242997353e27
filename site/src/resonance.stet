// Finds the lanes that keep time with a moon. It's all in whole numbers, so the answers are exact.
import ./grid { Lane, inner_radius, lane_count }
import ./moons { Moon, Moons, Name, Orbit, farthest_orbit, nearest_orbit }

pub type Laps = Int where 1 <= it <= 5
type Weight = Int where 1 <= it <= 12

// The ice makes `ice_laps` orbits while the moon makes `moon_laps`. Simpler ratios bring the two
// together more often, so they have more weight.
pub table Ratio | ice_laps: Laps | moon_laps: Laps | weight: Weight {
  three_to_one  | 3              | 1               | 3
  two_to_one    | 2              | 1               | 8
  five_to_three | 5              | 3               | 2
  three_to_two  | 3              | 2               | 5
  four_to_three | 4              | 3               | 3
  one_to_one    | 1              | 1               | 12
  three_to_four | 3              | 4               | 2
  two_to_three  | 2              | 3               | 3
  one_to_two    | 1              | 2               | 5
}

pub fn Ratio.label(self) -> Text { "{@ice_laps}:{@moon_laps}" }

// Whether an orbit of this radius is at least as fast as the ratio asks. By Kepler's third law, the
// squares of two periods are to each other as the cubes of the radii.
spec fn keeps_up(radius: Int, ratio: Ratio, orbit: Orbit) -> Bool {
  radius * radius * radius * ratio.ice_laps * ratio.ice_laps
    <= orbit * orbit * orbit * ratio.moon_laps * ratio.moon_laps
}

// A lane keeps time if its inner side keeps up and its outer side doesn't.
pub spec fn keeps_time(lane: Int, ratio: Ratio, orbit: Orbit) -> Bool {
  keeps_up(inner_radius + lane, ratio, orbit)
    and not keeps_up(inner_radius + lane + 1, ratio, orbit)
}

pub fn matching_lane(ratio: Ratio, orbit: Orbit) -> Lane? {
  claim if result is some(lane) { keeps_time(lane, ratio, orbit) }
  claim every lane in 0..lane_count {
    if keeps_time(lane, ratio, orbit) { result == lane }
  }

  limit = cube(orbit) * ratio.moon_laps * ratio.moon_laps
  scale = ratio.ice_laps * ratio.ice_laps
  for lane in 0..lane_count {
    if cube(inner_radius + lane) * scale <= limit < cube(inner_radius + lane + 1) * scale {
      prove every other in 0..lane_count {
        if keeps_time(other, ratio, orbit) { other == lane }
      } by {
        only_one_keeps_time(lane, other, ratio, orbit)
      }

      return lane
    }
  }

  none
}

fn cube(radius: Orbit) -> Int { radius * radius * radius }

proof fn only_one_keeps_time(a: Lane, b: Lane, ratio: Ratio, orbit: Orbit) {
  claim if keeps_time(a, ratio, orbit) and keeps_time(b, ratio, orbit) { a == b }

  // The outer side of the nearer lane is no farther out than the inner side of the other. So it
  // would keep up too, and the nearer lane wouldn't keep time.
  if a < b {
    nearer_keeps_up(inner_radius + a + 1, inner_radius + b, ratio, orbit)
  }

  if b < a {
    nearer_keeps_up(inner_radius + b + 1, inner_radius + a, ratio, orbit)
  }
}

proof fn nearer_keeps_up(near: Size, far: Size, ratio: Ratio, orbit: Orbit) {
  require near <= far
  claim if keeps_up(far, ratio, orbit) { keeps_up(near, ratio, orbit) }
}

// A lane where a moon is opening a gap. Only this module can make one.
pub type Gap { pub readonly moon: Moon, pub readonly ratio: Ratio, pub readonly lane: Lane }
  claim keeps_time(@lane, @ratio, @moon.orbit)

// The same gap, with its moon at the orbit that puts it nearest a lane, and the smaller on a tie.
pub fn Gap.carried_to(self, wanted: Lane) -> Gap {
  claim result.ratio == @ratio
    and identical(result.moon, Moon { ..@moon, orbit: result.moon.orbit })
  claim result.beats_orbits_under(farthest_orbit + 1, wanted)

  var best = self
  for orbit in nearest_orbit..=farthest_orbit {
    // `best` is this gap at the best orbit that has been tried so far.
    invariant best.ratio == @ratio
      and identical(best.moon, Moon { ..@moon, orbit: best.moon.orbit })
    invariant best.beats_orbits_under(orbit, wanted)

    lane = matching_lane(@ratio, orbit) else continue
    (miss, best_miss) = ((lane - wanted).abs(), (best.lane - wanted).abs())
    if miss < best_miss or (miss == best_miss and orbit < best.moon.orbit) {
      best = Gap { moon: Moon { ..@moon, orbit }, ratio: @ratio, lane }
    }
  }

  best
}

// Each of them would put the gap farther from the wanted lane, or as far and is no smaller.
spec fn Gap.beats_orbits_under(self, limit: Int, wanted: Int) -> Bool {
  every orbit: Orbit {
    every lane in 0..lane_count {
      if orbit < limit and keeps_time(lane, @ratio, orbit) {
        (@lane - wanted).abs() < (lane - wanted).abs()
          or ((@lane - wanted).abs() == (lane - wanted).abs() and @moon.orbit <= orbit)
      }
    }
  }
}

// What a gap is known by, wherever its moon takes it.
pub data GapId { moon: Name, ratio: Ratio }

pub fn Gap.id(self) -> GapId { GapId { moon: @moon.name, ratio: @ratio } }

pub fn GapId.label(self) -> Text { "{@moon.title} {@ratio.label()}" }

// This is none if the moon is out of the sky, or the lane would be out of the ring.
pub fn GapId.find(self, moons: Moons) -> Gap? {
  claim if result is some(gap) {
    gap.id() == self and (any moon in moons.all { identical(gap.moon, moon) })
  }

  claim every moon in moons.all {
    every lane in 0..lane_count {
      if moon.name == @moon and keeps_time(lane, @ratio, moon.orbit) { result?.lane == lane }
    }
  }

  moon = try moons.get(@moon)
  Gap { moon, ratio: @ratio, lane: try matching_lane(@ratio, moon.orbit) }
}

// Gaps are never stored. They're found afresh from the moons, so none can outlast its moon.
pub fn gaps(moons: Moons) -> List<Gap> {
  // Every gap names a moon that is in the sky now.
  claim every gap in result {
    any moon in moons.all { identical(gap.moon, moon) }
  }

  // No lane that keeps time is missed.
  claim every moon in moons.all {
    every ratio: Ratio {
      every lane in 0..lane_count {
        if keeps_time(lane, ratio, moon.orbit) {
          any gap in result {
            gap.moon.name == moon.name and gap.ratio == ratio and gap.lane == lane
          }
        }
      }
    }
  }

  // None is found twice, so none pushes twice or has two labels.
  claim are_distinct(result)

  found = moons.all.flat_map(gaps_of)
  proof none_twice(moons.all)
  found
}

pub fn gaps_of(moon: Moon) -> List<Gap> {
  claim every gap in result { identical(gap.moon, moon) }
  claim are_distinct(result)

  Ratio.all.filter_map(ratio => Gap { moon, ratio, lane: try matching_lane(ratio, moon.orbit) })
}

spec fn are_distinct(all: [Gap]) -> Bool {
  every later in 0..all.size {
    every earlier in 0..later {
      all[earlier].moon.name != all[later].moon.name or all[earlier].ratio != all[later].ratio
    }
  }
}

proof fn none_twice(sky: [Moon]) {
  require sky.all_distinct(moon => moon.name)
  require every moon in sky { gaps_of(moon) returns _ }
  claim are_distinct(sky.flat_map(gaps_of))

  if sky.is_empty() { return }
  rest = sky[..sky.size - 1]
  last = sky[sky.size - 1]
  none_twice(rest)

  // The last moon's gaps can't repeat an earlier one, since those all have other names.
  prove every gap in rest.flat_map(gaps_of) { gap.moon.name != last.name }
}
