import ./moons { Moon, Orbit }

test "from any sky, going on from gap to gap visits each once, outward" (all: List<moons.Moon>) {
  var sky = Moons(), id: GapId? = none, seen = List<(Int, Int)>()
  for moon in all { sky.put(moon) }
  for _ in resonance.gaps(sky) {
    id = next_gap(id, sky)
    gap = id?.find(sky) else panic("there's a gap to go to")
    row = sky.all.find_where(moon => moon.name == gap.moon.name) else panic("its moon is listed")
    expect seen.all(earlier => earlier < (Int(gap.lane), Int(row)))
    seen.push((gap.lane, row))
  }

  expect next_gap(id, sky) == next_gap(none, sky)
}

// The study begins at 100 seconds of the world's time.
fn study_of(ratio: Ratio, orbit: Orbit) -> Study? {
  var sky = Moons()
  sky.put(Moon { name: :mimas, orbit, mass: 3, angle: 0.3 })
  Study.begin(GapId { moon: :mimas, ratio }, sky, 100.0)
}

test "the laps are those that Kepler's law gives" {
  (ratio, orbit, seconds, ice, moon) = each(
    (Ratio.two_to_one, 432, 26.0, 0, 0),
    (Ratio.two_to_one, 432, 27.0, 1, 0),
    (Ratio.two_to_one, 432, 53.0, 2, 1),
    (Ratio.five_to_three, 232, 622.0, 50, 30),
    (Ratio.two_to_three, 256, 73.0, 2, 3),
    (Ratio.five_to_three, 256, 72_000_001.0, 5_000_000, 3_000_000),
    (Ratio.five_to_three, 256, 71_999_999.0, 4_999_999, 2_999_999),
  )
  expect study_of(ratio, orbit)?.laps(100.0 + seconds) == Tally { ice, moon }
}
