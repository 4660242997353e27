// A cross-section of the ring, from its inner edge to its outer one.
import ./grid { lane_count, sector_count }
import ./ring { Ice, Ring, usual_depth }

// The colors are stacked. `tops` has the height of this one's upper edge in each lane, where 1.0 is
// the ring's usual depth.
pub data Stratum { key ice: Ice, tops: List<F64> }

// The strata are listed from the top down, so each can be painted over the one before.
pub fn strata(ring: Ring) -> List<Stratum> {
  var tops = List.filled(lane_count, 0.0), stack = List<Stratum>()
  for ice in Ice.all {
    for lane in 0..lane_count {
      tops[lane] += F64(ring.lane_grains(ice, lane)) / (sector_count * usual_depth)
    }

    stack.push(Stratum { ice, tops })
  }

  stack.reversed()
}

test "the colors in a lane are stacked" {
  var ring = Ring()
  ring.pour(:frost, 7, 0, 800_000)
  ring.pour(:rose, 7, 99, 800_000)
  expect strata(ring).map(stratum => (stratum.ice, stratum.tops[7] * 32.0, stratum.tops[8]))
    == [(:aqua, 2.0, 0.0), (:rose, 2.0, 0.0), (:amber, 1.0, 0.0), (:frost, 1.0, 0.0)]
}
