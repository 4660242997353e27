import ./orbit

fn named(moon_orbit: Orbit) -> List<Text> {
  moon = Moon { name: :mimas, orbit: moon_orbit, mass: 3 }
  gaps_of(moon).map(gap => "{gap.ratio.label()} at {inner_radius + gap.lane}")
}

// These radii were worked out as orbit × (moon laps / ice laps)^(2/3), and rounded down.
expect named(400) == ["3:1 at 192", "2:1 at 251", "5:3 at 284", "3:2 at 305", "4:3 at 330"]
expect named(520) == ["3:1 at 249", "2:1 at 327"]
expect named(200) == ["4:3 at 165", "1:1 at 200", "3:4 at 242", "2:3 at 262", "1:2 at 317"]
expect matching_lane(:one_to_one, 160) == 0 and matching_lane(:one_to_one, 159) is none
expect matching_lane(:one_to_one, 351) == 191 and matching_lane(:one_to_one, 352) is none

test "a gap's lane really makes its laps while the moon makes its own" (moon_orbit: Orbit) {
  found = gaps_of(Moon { name: :pan, orbit: moon_orbit, mass: 1 })
  expect not found.is_empty()
  for gap in found {
    seconds = F64(gap.ratio.moon_laps) / orbit.turns_per_second(F64(moon_orbit))
    laps = orbit.turns_per_second(orbit.lane_radius(gap.lane)) * seconds
    expect (laps / F64(gap.ratio.ice_laps) - 1.0).abs() < 0.005
  }
}

test "a gap is carried by the orbit that puts it nearest, and the smaller on a tie" {
  // Both 397 and 398 put 2:1 at 250. No orbit puts 1:2 at 224, but 141 and 142 give 223 and 225.
  (ratio, from, radius, expected) = each(
    (Ratio.two_to_one, 398, 250, 397),
    (Ratio.two_to_one, 432, 351, 520),
    (Ratio.two_to_one, 255, 160, 254),
    (Ratio.one_to_two, 142, 224, 141),
    (Ratio.one_to_two, 200, 160, 140),
    (Ratio.three_to_two, 432, 351, 460),
  )
  gap = gaps_of(Moon { name: :mimas, orbit: from, mass: 3 })
    .first_where(found => found.ratio == ratio)
  expect gap?.carried_to(radius - inner_radius).moon.orbit == expected
}
