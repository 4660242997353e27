// Following one gap. A study only reads the moons, so it can't change them or the ice.
import ./moons { Moons }
import ./resonance { GapId }

pub type Study { pub readonly id: GapId }

// This is none if there's no such gap in the sky.
pub fn Study.begin(id: GapId, moons: Moons) -> Study? {
  _ = try id.find(moons)
  Study { id }
}

// What becomes of the study now that the sky may have changed. It ends with its gap.
pub fn Study.kept_up(self, moons: Moons) -> Study? { Study.begin(@id, moons) }

// The next gap outward, or the innermost if there's none to go on from or none beyond it.
pub fn next_gap(after: GapId?, moons: Moons) -> GapId? {
  // The sort is stable, so the gaps in one lane stay in the order of their moons.
  outward = resonance.gaps(moons).sorted_by(gap => gap.lane)
  if outward.is_empty() { return none }
  next = outward.find_where(gap => gap.id() == after).map(at => (at + 1) % outward.size) else 0
  outward[next].id()
}

test "from any sky, going on from gap to gap visits each once, outward" (all: List<moons.Moon>) {
  var sky = Moons(), id: GapId? = none, seen = List<(Int, Int)>()
  for moon in all { sky.put(moon) }
  for _ in resonance.gaps(sky) {
    id = next_gap(id, sky)
    gap = id?.find(sky) else panic("there's a gap to go to")
    row = sky.all.find_where(moon => moon.name == gap.moon.name) else panic("its moon is listed")
    expect seen.all(earlier => earlier < (Int(gap.lane), Int(row)))
    seen.push((gap.lane, row))
  }

  expect next_gap(id, sky) == next_gap(none, sky)
}
