// A round patch of ice that lands on the ring.
import math { tau }
import ./grid { Lane, cell, inner_radius, lane_count, sector_count }
import ./layer { cell_capacity }
import ./orbit
import ./ring { Ice, Ring, usual_depth }

// The patch that the viewer pours on or sweeps reaches this many lanes.
pub const patch_spread = 13.0

// Pouring stops at this depth. A steeper pile would spread faster than the grid can follow.
pub const brim = 7 * usual_depth / 2

// `radius` and `angle` give the middle of the patch, and `spread` is how far it reaches, in lanes.
// `depth` is what the middle gets, where 1.0 is the ring's usual depth.
pub data Splash { ice: Ice, radius: F64, angle: F64, spread: F64, depth: F64 }

// The part that misses the ring isn't poured at all.
pub fn Splash.land(self, edit ring: Ring, time: F64) {
  claim ring.only_gained(@ice, old ring)

  first = (@radius - @spread - inner_radius).to_int_clamped(0, lane_count)
  last = (@radius + @spread - inner_radius + 1.0).to_int_clamped(0, lane_count)
  for lane in first..last { @land_in_lane(edit ring, lane, time) }
}

fn Splash.land_in_lane(self, edit ring: Ring, lane: Lane, time: F64) {
  reach = (@spread / sector_length(lane) + 1.0).to_int_clamped(0, sector_count / 2 - 1)
  middle = orbit.sector_at(lane, @angle, time)
  for offset in -reach..=reach {
    sector = (middle + offset).floor_mod(sector_count)
    share = max(1.0 - (distance_from(@radius, lane, offset) / @spread).powi(2), 0.0)
    room = (brim - ring.depth(cell(lane, sector))).clamp(0, cell_capacity)
    grains = (share * share * @depth * usual_depth).to_int_clamped(0, room)
    ring.pour(@ice, lane, sector, u32(grains))
  }
}

// How far a cell is from the middle of a patch, if it's `offset` sectors along its lane from there.
pub fn distance_from(radius: F64, lane: Int, offset: Int) -> F64 {
  (F64(offset) * sector_length(lane)).hypot(orbit.lane_radius(lane) - radius)
}

fn sector_length(lane: Int) -> F64 { orbit.lane_radius(lane) * tau / sector_count }
