// The broom, which leaves a round patch bare and heaps its ice up beside it.
import math { tau }
import shading { Vec2 }
import ./camera { angle_of }
import ./grid { Cell, Lane, Way, cell, cell_count, inner_radius, lane_count, sector_count }
import ./orbit
import ./ring { Ring }
import ./splash { brim, distance_from, patch_spread }

// A patch reaches this many sectors to each side in the innermost lane, where they're shortest.
const widest = 3

expect distance_from(orbit.lane_radius(0), 0, widest + 1) >= patch_spread

// The patches of a stroke are at most this many lanes apart, which is less than any sector.
const patch_spacing = patch_spread / 4.0

// The innermost ice is the fastest, and goes this many lanes in a second.
const fastest_ice = orbit.turns_per_second(inner_radius) * tau * inner_radius

// What's under the broom when it's at a place in the ring's plane, at one of the world's times.
pub data Patch { place: Vec2, time: F64 }

// The patches that join this one to a later one, which is the last of them. Both the broom and the
// ice under it may have moved a long way between the two.
pub fn Patch.path_to(self, end: Patch) -> List<Patch> {
  claim identical(result.last(), some(end))

  seconds = end.time - @time
  length = F64((end.place - @place).length()) + seconds * fastest_ice
  count = (length / patch_spacing + 1.0).to_int() else panic("a stroke isn't finite")
  between = List.filled_by(count - 1, k => {
    part = F64(k + 1) / F64(count)
    Patch { place: @place.mix(end.place, F32(part)), time: @time + seconds * part }
  })

  between + [end]
}

// A line of cells straight across the ring, `offset` sectors from the middle of a patch.
data Spoke { radius: F64, angle: F64, time: F64, offset: Int }

fn Patch.spoke(self, offset: Int) -> Spoke {
  Spoke { radius: F64(@place.length()), angle: F64(angle_of(@place)), time: @time, offset }
}

fn Spoke.cell(self, lane: Lane) -> Cell {
  claim result / sector_count == lane

  cell(lane, (orbit.sector_at(lane, @angle, @time) + @offset).floor_mod(sector_count))
}

// The patch may hang over an edge of the ring, so this takes lanes beyond those too.
fn Spoke.is_in_patch(self, lane: Int) -> Bool {
  distance_from(@radius, lane, @offset) < patch_spread
}

pub spec fn Patch.is_bare(self, ring: Ring) -> Bool {
  every offset in -widest..=widest {
    spoke = @spoke(offset)
    every lane: Lane {
      if spoke.is_in_patch(lane) { ring.depth(spoke.cell(lane)) == 0 }
    }
  }
}

// No cell has been filled beyond the depth at which pouring stops.
pub spec fn is_within_brim(ring: Ring, earlier: Ring) -> Bool {
  every at: Cell { ring.depth(at) <= max(earlier.depth(at), brim) }
}

// The cells that one stroke has swept. It heaps no ice on those that are still bare, or a stroke
// across the lanes would bury its own track.
pub type Track { swept: List<Bool> } where swept.size == cell_count

pub fn Track.new() -> Track { Track { swept: List.filled(cell_count, false) } }

fn Track.is_bare(self, ring: Ring, at: Cell) -> Bool { @swept[at] and ring.depth(at) == 0 }

pub fn Track.sweep(edit self, edit ring: Ring, patch: Patch) {
  claim ring.only_moved(old ring) and is_within_brim(ring, old ring)

  // The patch is left bare and joins the track, and none of the bare track is buried.
  claim patch.is_bare(ring)
  claim every offset in -widest..=widest { @has_bared(ring, patch.spoke(offset)) }
  claim every at: Cell {
    if (old self).is_bare(old ring, at) { @is_bare(ring, at) }
  }

  for offset in -widest..=widest { @sweep_spoke(edit ring, patch.spoke(offset)) }
}

// All of the patch's cells on this spoke are bare track.
spec fn Track.has_bared(self, ring: Ring, spoke: Spoke) -> Bool {
  every lane: Lane {
    if spoke.is_in_patch(lane) { @is_bare(ring, spoke.cell(lane)) }
  }
}

fn Track.sweep_spoke(edit self, edit ring: Ring, spoke: Spoke) {
  claim ring.only_moved(old ring) and is_within_brim(ring, old ring)
  claim @has_bared(ring, spoke)
  claim every at: Cell {
    if (old self).is_bare(old ring, at) { @is_bare(ring, at) }
  }

  for lane in 0..lane_count {
    if not spoke.is_in_patch(lane) { continue }
    @clear(edit ring, spoke, lane)
    @swept[spoke.cell(lane)] = true
  }
}

// The cell's ice fills each lane beside the patch in turn. What gets to the ring's edge is lost.
// Once it has met the track, it first fills any lane that's nearer on the other side.
fn Track.clear(self, edit ring: Ring, spoke: Spoke, lane: Lane) {
  proved require spoke.is_in_patch(lane)
  claim ring.only_moved(old ring) and is_within_brim(ring, old ring)
  claim ring.depth(spoke.cell(lane)) == 0
  claim every at: Cell {
    if @is_bare(old ring, at) { ring.depth(at) == 0 }
  }

  // Ice is lost only if no lane on the way to that edge has room for it.
  claim every way: Way {
    if ring.lost(way) != (old ring).lost(way) {
      every other: Lane {
        if is_beyond(other, lane, way) { @has_no_room(ring, spoke, other) }
      }
    }
  }

  // No ice is thrown across the bare track, to a lane or over an edge, while there's room nearer.
  claim every to in -1..=lane_count {
    if has_ice_gone_to(to, spoke, ring, old ring) and @lies_between(old ring, spoke, lane, to) {
      every other: Lane {
        if (other - lane).abs() < (to - lane).abs() { @has_no_room(ring, spoke, other) }
      }
    }
  }

  from = spoke.cell(lane)
  if ring.depth(from) == 0 { return }
  way = @nearer_side(ring, spoke, lane)
  var ahead = lane + way.step, behind = lane - way.step, has_met_track = false
  while ring.depth(from) > 0 {
    invariant is_beyond(ahead, lane, way) and is_beyond(lane, behind, way)
    invariant (behind - lane).abs() <= (ahead - lane).abs()
    invariant ring.only_moved(old ring) and is_within_brim(ring, old ring)
    invariant every edge: Way { ring.lost(edge) == (old ring).lost(edge) }
    invariant every at: Cell {
      if @is_bare(old ring, at) { ring.depth(at) == 0 }
    }

    invariant ring.depth(from) == 0 or every other: Lane {
      if is_beyond(other, behind, way) and is_beyond(ahead, other, way) {
        @has_no_room(ring, spoke, other)
      }
    }

    invariant has_met_track or not @lies_between(old ring, spoke, lane, ahead)
    invariant every to: Lane {
      if has_ice_gone_to(to, spoke, ring, old ring) and @lies_between(old ring, spoke, lane, to) {
        every other: Lane {
          if (other - lane).abs() < (to - lane).abs() { @has_no_room(ring, spoke, other) }
        }
      }
    }

    if has_met_track and 0 <= behind < lane_count and (behind - lane).abs() < (ahead - lane).abs() {
      @heap(edit ring, spoke, lane, behind)
      behind -= way.step
    } else if 0 <= ahead < lane_count {
      if @is_bare(ring, spoke.cell(ahead)) and not spoke.is_in_patch(ahead) { has_met_track = true }
      @heap(edit ring, spoke, lane, ahead)
      ahead += way.step
    } else {
      ring.spill(from, way)
      return
    }
  }
}

// Moves as much of one lane's ice to another as that has room for.
fn Track.heap(self, edit ring: Ring, spoke: Spoke, from: Lane, to: Lane) {
  proved require from != to

  room = brim - ring.depth(spoke.cell(to))
  if room <= 0 or @keeps_clear(ring, spoke, to) { return }
  ring.carry(spoke.cell(from), spoke.cell(to), u32(min(room, ring.depth(spoke.cell(from)))))
}

spec fn is_beyond(lane: Int, start: Int, way: Way) -> Bool {
  if way == :inward { lane < start } else { lane > start }
}

// The two lanes just beyond the ring stand for its edges.
spec fn has_ice_gone_to(lane: Int, spoke: Spoke, ring: Ring, earlier: Ring) -> Bool {
  if lane < 0 { return ring.lost(:inward) != earlier.lost(:inward) }
  if lane >= lane_count { return ring.lost(:outward) != earlier.lost(:outward) }
  ring.depth(spoke.cell(lane)) > earlier.depth(spoke.cell(lane))
}

// There's bare track between two lanes, apart from the patch that's being swept.
spec fn Track.lies_between(self, ring: Ring, spoke: Spoke, from: Int, to: Int) -> Bool {
  any lane: Lane {
    min(from, to) < lane < max(from, to)
      and not spoke.is_in_patch(lane)
      and @is_bare(ring, spoke.cell(lane))
  }
}

spec fn Track.has_no_room(self, ring: Ring, spoke: Spoke, lane: Lane) -> Bool {
  @keeps_clear(ring, spoke, lane) or ring.depth(spoke.cell(lane)) >= brim
}

fn Track.nearer_side(self, ring: Ring, spoke: Spoke, lane: Lane) -> Way {
  var away = 1
  loop {
    if not @keeps_clear(ring, spoke, lane + away) { return :outward }
    if not @keeps_clear(ring, spoke, lane - away) { return :inward }
    away += 1
  }
}

fn Track.keeps_clear(self, ring: Ring, spoke: Spoke, lane: Int) -> Bool {
  spoke.is_in_patch(lane) or (0 <= lane < lane_count and @is_bare(ring, spoke.cell(lane)))
}
