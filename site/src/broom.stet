// The broom, which leaves a round patch bare and heaps its ice up beside it.
import shading { Vec2 }
import ./camera { angle_of }
import ./grid { Cell, Lane, Way, cell, inner_radius, lane_count, sector_count }
import ./orbit
import ./ring { Ring }
import ./splash { brim, distance_from, pour_spread }

// A patch reaches this many sectors to each side in the innermost lane, where they're shortest.
const widest = 3

expect distance_from(orbit.lane_radius(0), 0, widest + 1) >= pour_spread

// What's under the broom when it's at a place in the ring's plane, at one of the world's times.
pub data Patch { place: Vec2, time: F64 }

// A line of cells straight across the ring, `offset` sectors from the middle of a patch.
data Spoke { radius: F64, angle: F64, time: F64, offset: Int }

fn Patch.spoke(self, offset: Int) -> Spoke {
  Spoke { radius: F64(@place.length()), angle: F64(angle_of(@place)), time: @time, offset }
}

fn Spoke.cell(self, lane: Lane) -> Cell {
  cell(lane, (orbit.sector_at(lane, @angle, @time) + @offset).floor_mod(sector_count))
}

// The patch may hang over an edge of the ring, so this takes lanes beyond those too.
fn Spoke.is_in_patch(self, lane: Int) -> Bool {
  distance_from(@radius, lane, @offset) < pour_spread
}

pub fn sweep(edit ring: Ring, patch: Patch) {
  for offset in -widest..=widest {
    spoke = patch.spoke(offset)
    first = (spoke.radius - pour_spread - inner_radius).to_int_clamped(0, lane_count)
    last = (spoke.radius + pour_spread - inner_radius + 1.0).to_int_clamped(0, lane_count)
    for lane in first..last {
      if spoke.is_in_patch(lane) { clear(edit ring, spoke, lane) }
    }
  }
}

// The cell's ice fills each lane beside the patch in turn. What gets to the ring's edge is lost.
fn clear(edit ring: Ring, spoke: Spoke, lane: Lane) {
  from = spoke.cell(lane)
  if ring.depth(from) == 0 { return }
  way = nearer_side(spoke, lane)
  var next = lane + way.step
  while ring.depth(from) > 0 and 0 <= next < lane_count {
    to = spoke.cell(next)
    room = brim - ring.depth(to)
    if room > 0 and not spoke.is_in_patch(next) {
      ring.carry(from, to, u32(min(room, ring.depth(from))))
    }

    next += way.step
  }

  ring.spill(from, way)
}

fn nearer_side(spoke: Spoke, lane: Lane) -> Way {
  var away = 1
  while spoke.is_in_patch(lane - away) and spoke.is_in_patch(lane + away) { away += 1 }
  if spoke.is_in_patch(lane + away) { :inward } else { :outward }
}
