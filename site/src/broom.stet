// The broom, which leaves a round patch bare and heaps its ice up beside it.
import math { tau }
import shading { Vec2 }
import ./camera { angle_of }
import ./grid { Cell, Lane, Way, cell, cell_count, inner_radius, lane_count, sector_count }
import ./orbit
import ./ring { Ring }
import ./splash { brim, distance_from, pour_spread }

// A patch reaches this many sectors to each side in the innermost lane, where they're shortest.
const widest = 3

expect distance_from(orbit.lane_radius(0), 0, widest + 1) >= pour_spread

// The patches of a stroke are at most this many lanes apart, which is less than any sector.
const patch_spacing = pour_spread / 4.0

// The innermost ice is the fastest, and goes this many lanes in a second.
const fastest_ice = orbit.turns_per_second(inner_radius) * tau * inner_radius

// What's under the broom when it's at a place in the ring's plane, at one of the world's times.
pub data Patch { place: Vec2, time: F64 }

// The patches that join this one to a later one, which is the last of them. Both the broom and the
// ice under it may have moved a long way between the two.
pub fn Patch.path_to(self, end: Patch) -> List<Patch> {
  seconds = end.time - @time
  length = F64((end.place - @place).length()) + seconds * fastest_ice
  count = (length / patch_spacing + 1.0).to_int() else panic("a stroke isn't finite")
  between = List.filled_by(count - 1, k => {
    part = F64(k + 1) / F64(count)
    Patch { place: @place.mix(end.place, F32(part)), time: @time + seconds * part }
  })

  between + [end]
}

// A line of cells straight across the ring, `offset` sectors from the middle of a patch.
data Spoke { radius: F64, angle: F64, time: F64, offset: Int }

fn Patch.spoke(self, offset: Int) -> Spoke {
  Spoke { radius: F64(@place.length()), angle: F64(angle_of(@place)), time: @time, offset }
}

fn Spoke.cell(self, lane: Lane) -> Cell {
  cell(lane, (orbit.sector_at(lane, @angle, @time) + @offset).floor_mod(sector_count))
}

// The patch may hang over an edge of the ring, so this takes lanes beyond those too.
fn Spoke.is_in_patch(self, lane: Int) -> Bool {
  distance_from(@radius, lane, @offset) < pour_spread
}

// The cells that one stroke has swept. It heaps no ice on those that are still bare, or a stroke
// across the lanes would bury its own track.
pub type Track { swept: List<Bool> } where swept.size == cell_count

pub fn Track.new() -> Track { Track { swept: List.filled(cell_count, false) } }

fn Track.is_bare(self, ring: Ring, at: Cell) -> Bool { @swept[at] and ring.depth(at) == 0 }

pub fn Track.sweep(edit self, edit ring: Ring, patch: Patch) {
  for offset in -widest..=widest {
    spoke = patch.spoke(offset)
    first = (spoke.radius - pour_spread - inner_radius).to_int_clamped(0, lane_count)
    last = (spoke.radius + pour_spread - inner_radius + 1.0).to_int_clamped(0, lane_count)
    for lane in first..last {
      if not spoke.is_in_patch(lane) { continue }
      @clear(edit ring, spoke, lane)
      @swept[spoke.cell(lane)] = true
    }
  }
}

// The cell's ice fills each lane beside the patch in turn. What gets to the ring's edge is lost.
fn Track.clear(self, edit ring: Ring, spoke: Spoke, lane: Lane) {
  from = spoke.cell(lane)
  if ring.depth(from) == 0 { return }
  way = @nearer_side(ring, spoke, lane)
  var next = lane + way.step
  while ring.depth(from) > 0 and 0 <= next < lane_count {
    to = spoke.cell(next)
    room = brim - ring.depth(to)
    if room > 0 and not @keeps_clear(ring, spoke, next) {
      ring.carry(from, to, u32(min(room, ring.depth(from))))
    }

    next += way.step
  }

  ring.spill(from, way)
}

fn Track.nearer_side(self, ring: Ring, spoke: Spoke, lane: Lane) -> Way {
  var away = 1
  loop {
    if not @keeps_clear(ring, spoke, lane + away) { return :outward }
    if not @keeps_clear(ring, spoke, lane - away) { return :inward }
    away += 1
  }
}

fn Track.keeps_clear(self, ring: Ring, spoke: Spoke, lane: Int) -> Bool {
  spoke.is_in_patch(lane) or (0 <= lane < lane_count and @is_bare(ring, spoke.cell(lane)))
}
