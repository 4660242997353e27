// The broom, which leaves a round patch bare and heaps its ice up beside it.
import math { tau }
import shading { Vec2 }
import ./camera { angle_of }
import ./grid { Cell, Lane, Way, cell, cell_count, inner_radius, lane_count, sector_count }
import ./orbit
import ./ring { Ring }
import ./splash { brim, distance_from, patch_spread }

part broom/rules

// A patch reaches this many sectors to each side in the innermost lane, where they're shortest.
const widest = 3

expect distance_from(orbit.lane_radius(0), 0, widest + 1) >= patch_spread

// The patches of a stroke are at most this many lanes apart, which is less than any sector.
const patch_spacing = patch_spread / 4.0

// The innermost ice is the fastest, and goes this many lanes in a second.
const fastest_ice = orbit.turns_per_second(inner_radius) * tau * inner_radius

// What's under a stroke when it's at a place in the ring's plane, at one of the world's times.
pub data Patch { place: Vec2, time: F64 }

// The patches that join this one to a later one, which is the last of them. Both the broom and the
// ice under it may have moved a long way between the two.
pub fn Patch.path_to(self, end: Patch) -> List<Patch> {
  claim identical(result.last(), some(end))

  seconds = end.time - @time
  length = F64((end.place - @place).length()) + seconds * fastest_ice
  count = (length / patch_spacing + 1.0).to_int() else panic("a stroke isn't finite")
  between = List.filled_by(count - 1, k => {
    part = F64(k + 1) / F64(count)
    Patch { place: @place.mix(end.place, F32(part)), time: @time + seconds * part }
  })

  between + [end]
}

// A line of cells straight across the ring, `offset` sectors from the middle of a patch.
data Spoke { radius: F64, angle: F64, time: F64, offset: Int }

fn Patch.spoke(self, offset: Int) -> Spoke {
  Spoke { radius: F64(@place.length()), angle: F64(angle_of(@place)), time: @time, offset }
}

fn Spoke.cell(self, lane: Lane) -> Cell {
  claim result / sector_count == lane

  cell(lane, (orbit.sector_at(lane, @angle, @time) + @offset).floor_mod(sector_count))
}

// The patch may hang over an edge of the ring, so this takes lanes beyond those too.
fn Spoke.is_in_patch(self, lane: Int) -> Bool {
  distance_from(@radius, lane, @offset) < patch_spread
}

// The cells that one stroke has swept. It heaps no ice on those that are still bare, or a stroke
// across the lanes would bury its own track.
pub type Track { swept: List<Bool> } where swept.size == cell_count

pub fn Track.new() -> Track { Track { swept: List.filled(cell_count, false) } }

fn Track.is_bare(self, ring: Ring, at: Cell) -> Bool { @swept[at] and ring.depth(at) == 0 }

pub fn Track.sweep(edit self, edit ring: Ring, patch: Patch) {
  claim is_only_heaped(ring, old ring) and @stays_bare(ring, old self, old ring)

  // The patch is left bare, and joins the track.
  claim patch.is_bare(ring)
  claim every offset in -widest..=widest { @has_bared(ring, patch.spoke(offset)) }

  for offset in -widest..=widest { @sweep_spoke(edit ring, patch.spoke(offset)) }
}

fn Track.sweep_spoke(edit self, edit ring: Ring, spoke: Spoke) {
  claim is_only_heaped(ring, old ring) and @stays_bare(ring, old self, old ring)
  claim @has_bared(ring, spoke)

  for lane in 0..lane_count {
    if not spoke.is_in_patch(lane) { continue }
    @clear(edit ring, spoke, lane)
    @swept[spoke.cell(lane)] = true
  }
}

// ## Clearing one cell

// The cell's ice sets out for its nearer side, and fills each lane there in turn. If that brings it
// to the track, it fills both sides, nearest lane first. What gets to the ring's edge is lost.
fn Track.clear(self, edit ring: Ring, spoke: Spoke, lane: Lane) {
  spec clearing = Clearing { track: self, spoke, lane, earlier: old ring }
  proved require spoke.is_in_patch(lane)
  claim ring.depth(spoke.cell(lane)) == 0
  claim is_only_heaped(ring, old ring) and @stays_bare(ring, self, old ring)
  claim clearing.loses_only_if_full(ring)
  claim clearing.crosses_only_if_full(ring)

  from = spoke.cell(lane)
  if ring.depth(from) == 0 { return }
  way = @nearer_side(ring, spoke, lane)
  is_at_track = @fill_one_side(edit ring, spoke, lane, way)
  if is_at_track { @fill_both_sides(edit ring, spoke, lane, way) }
  if ring.depth(from) > 0 { ring.spill(from, way) }
}

fn Track.nearer_side(self, ring: Ring, spoke: Spoke, lane: Lane) -> Way {
  var away = 1
  loop {
    if not @keeps_clear(ring, spoke, lane + away) { return :outward }
    if not @keeps_clear(ring, spoke, lane - away) { return :inward }
    away += 1
  }
}

// Returns true if the ice comes to the track, where this stops.
fn Track.fill_one_side(self, edit ring: Ring, spoke: Spoke, lane: Lane, way: Way) -> Bool {
  spec clearing = Clearing { track: self, spoke, lane, earlier: old ring }
  proved require spoke.is_in_patch(lane)
  claim clearing.has_kept_short_of_track(ring)
  claim result
    or ring.depth(spoke.cell(lane)) == 0
    or clearing.has_filled_one_side(way, distance_to_edge(lane, way), ring)

  from = spoke.cell(lane)
  for distance in 1..distance_to_edge(lane, way) {
    invariant clearing.has_kept_short_of_track(ring)
    invariant clearing.has_filled_one_side(way, distance, ring)

    ahead = lane + way.step * distance
    if @is_bare(ring, spoke.cell(ahead)) and not spoke.is_in_patch(ahead) { return true }
    @heap(edit ring, spoke, lane, ahead)
    if ring.depth(from) == 0 { break }
  }

  false
}

// Of two lanes that are equally near, the one that's toward `way` is filled first.
fn Track.fill_both_sides(self, edit ring: Ring, spoke: Spoke, lane: Lane, way: Way) {
  spec clearing = Clearing { track: self, spoke, lane, earlier: old ring }
  proved require spoke.is_in_patch(lane)
  claim clearing.has_gone_nearest_first(ring)
  claim ring.depth(spoke.cell(lane)) == 0
    or clearing.is_full_within(distance_to_edge(lane, way), ring)

  from = spoke.cell(lane)
  for distance in 1..distance_to_edge(lane, way) {
    invariant clearing.has_gone_nearest_first(ring)
    invariant clearing.is_full_within(distance, ring)

    @heap(edit ring, spoke, lane, lane + way.step * distance)
    if Lane.of(lane - way.step * distance) is some(behind) { @heap(edit ring, spoke, lane, behind) }
    if ring.depth(from) == 0 { break }
  }
}

// The edge is one lane beyond the ring's last.
fn distance_to_edge(lane: Lane, way: Way) -> Int {
  if way == :inward { lane + 1 } else { lane_count - lane }
}

// Moves as much of one lane's ice to another as that has room for.
fn Track.heap(self, edit ring: Ring, spoke: Spoke, from: Lane, to: Lane) {
  proved require from != to

  target = spoke.cell(to)
  room = brim - ring.depth(target)
  if room <= 0 or @keeps_clear(ring, spoke, to) { return }
  source = spoke.cell(from)
  ring.carry(source, target, u32(min(room, ring.depth(source))))
}

fn Track.keeps_clear(self, ring: Ring, spoke: Spoke, lane: Int) -> Bool {
  spoke.is_in_patch(lane) or (0 <= lane < lane_count and @is_bare(ring, spoke.cell(lane)))
}
