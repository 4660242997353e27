// Following one gap. A study only reads the moons, so it can't change them or the ice.
import ./moons { Moons, Name }
import ./orbit
import ./resonance { Gap, GapId, Ratio }

// `start` is the gap and its moon as they were when the markers last lined up. All that happens
// afterward is worked out from the world's time, so no error builds up from frame to frame.
pub type Study { pub readonly start: Gap, pub readonly start_time: F64 }

// This is none if there's no such gap in the sky.
pub fn Study.begin(id: GapId, moons: Moons, time: F64) -> Study? {
  Study { start: try id.find(moons), start_time: time }
}

pub fn Study.id(self) -> GapId { @start.id() }

// What becomes of the study now that the sky may have changed. It ends with its gap.
pub fn Study.kept_up(self, moons: Moons, time: F64, held: Name?) -> Study? {
  fresh = try Study.begin(@id(), moons, time)
  moon = fresh.start.moon
  if moon.orbit != @start.moon.orbit or moon.name == held { fresh } else { self }
}

// The next gap outward, or the innermost if there's none to go on from or none beyond it.
pub fn next_gap(after: GapId?, moons: Moons) -> GapId? {
  // The sort is stable, so the gaps in one lane stay in the order of their moons.
  outward = resonance.gaps(moons).sorted_by(gap => gap.lane)
  if outward.is_empty() { return none }
  next = outward.find_where(gap => gap.id() == after).map(at => (at + 1) % outward.size) else 0
  outward[next].id()
}

// How far the moon has gone since the markers lined up, in turns.
pub fn Study.moon_turns(self, time: F64) -> F64 {
  orbit.turns_per_second(F64(@start.moon.orbit)) * (time - @start_time)
}

// The whole laps that the bright marker and the moon have each made.
pub data Tally { ice: Size, moon: Size }

// Two things that keep exactly this ratio have these counts at some moment. So neither has finished
// a lap before the other has finished all those that come no later.
pub spec fn Tally.keeps(self, ratio: Ratio) -> Bool {
  @ice * ratio.moon_laps < (@moon + 1) * ratio.ice_laps
    and @moon * ratio.ice_laps < (@ice + 1) * ratio.moon_laps
}

// Both counts come from one whole number of beats, so rounding can't set them apart. At 5:3, a lap
// of the ice takes three beats, and one of the moon takes five.
pub fn Study.laps(self, time: F64) -> Tally {
  claim result.keeps(@start.ratio)

  ratio = @start.ratio
  beats: Size =
    (@moon_turns(time) * F64(ratio.ice_laps)).floor().to_int() else panic("time isn't finite")
  Tally { ice: beats / ratio.moon_laps, moon: beats / ratio.ice_laps }
}
