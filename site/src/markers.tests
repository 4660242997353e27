import ./moons { Moon, Moons, Orbit }
import ./resonance { GapId, Ratio }

const start_angle = 0.3

fn study_of(ratio: Ratio, orbit: Orbit) -> Study? {
  var sky = Moons()
  sky.put(Moon { name: :mimas, orbit, mass: 3, angle: start_angle })
  Study.begin(GapId { moon: :mimas, ratio }, sky, 0.0)
}

// How far on from the start an angle is.
fn degrees(angle: F64) -> Int {
  ((angle - start_angle) * 360.0).round().to_int_clamped(-360, 360).floor_mod(360)
}

test "at Mimas 3:1, the bright marker's meetings fall on two places and the grey one's scatter" {
  study = study_of(:three_to_one, 432) else never
  (light, dull) = (bright(study, 0.0), grey(study, 0.0))
  expect (160 + light.lane, 160 + dull.lane) == (207, 215)
  expect (degrees(light.angle()), degrees(dull.angle())) == (0, 0)
  expect light.next_meetings().map(degrees) == [180, 0, 180, 0, 180, 0, 180, 0, 180, 0, 180, 0]
  expect dull.next_meetings().map(degrees)
    == [196, 32, 228, 63, 259, 95, 291, 127, 323, 158, 354, 190]

  expect bright(study, 26.3).last_meeting() is none
  (angle, since) = bright(study, 26.31).last_meeting() else panic("they have met")
  expect degrees(angle) == 180 and 0.0 <= since < 0.0001
  expect degrees(grey(study, 30.0).next_meetings()[0]) == 32
}

test "the grey marker is 8 lanes out, or in if that would leave the ring" {
  (orbit, radius) = each((160, 168), (343, 351), (344, 336), (351, 343))
  expect 160 + grey(study_of(:one_to_one, orbit) else never, 0.0).lane == radius
}

fn are_in_line(a: F64, b: F64) -> Bool { (a - b + 0.5).floor_mod(1.0).is_near(0.5, 0.00001) }

test "however long it runs, a marker is in line with the real moon at each meeting that it shows" (
  moon_orbit: Orbit,
  seconds: u32,
) {
  // On a whole second a meeting may be just now, which rounding could call either past or next.
  (time, moon_speed) = (F64(seconds) + 0.123, turns_per_second(F64(moon_orbit)))
  for ratio in Ratio.all {
    study = study_of(ratio, moon_orbit) else continue
    for is_bright in [true, false] {
      marker = if is_bright { bright(study, time) } else { grey(study, time) }
      speed = if is_bright {
        moon_speed * F64(ratio.ice_laps) / F64(ratio.moon_laps)
      } else {
        turns_per_second(F64(160 + marker.lane) + 0.5)
      }

      expect are_in_line(marker.angle(), start_angle + speed * time)
      meetings = marker.next_meetings()
      if is_bright and ratio == :one_to_one {
        expect meetings.is_empty() and marker.last_meeting() is none
        continue
      }

      // The faster of the two has to make up the rest of a turn, and then a whole one each time.
      closing = (speed - moon_speed).abs()
      first = time + (1.0 - (closing * time).floor_mod(1.0)) / closing
      expect meetings.size == 12
      for k, angle in meetings {
        at = first + F64(k) / closing
        expect are_in_line(angle, start_angle + moon_speed * at)
          and are_in_line(angle, start_angle + speed * at)
      }

      if is_bright { expect Set.of(meetings.map(degrees)).size <= 2 }
    }
  }
}
