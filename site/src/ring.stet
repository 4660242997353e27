// The ring: four colors of ice that share one grid, and spread from crowded cells to emptier ones
// except where a moon pushes back.
import ./grid { Border, Cell, Lane, Sector, Way, cell, cell_count, lane_count, sector_count }
import ./layer { Drift, Drifts, Grains, Layer, cell_capacity, fastest_drift, grains_in }
import ./moons { Moons }
import ./orbit
import ./push
import ./resonance { Gap }

// A step of the whole ring could take most of a frame, so its zones take turns. Each has this many
// steps in a second.
pub const steps_per_second = 12
pub const zone_count = 4
const zone_lanes = lane_count / zone_count

pub type Zone = Int where 0 <= it < zone_count

// A cell with this many grains is as thick as an ordinary part of the ring.
pub const usual_depth = 100_000

// Each time one cell has this many more grains than the next, its ice drifts a little faster.
const grains_per_drift = 15

pub table Ice | color: u32 {
  frost       | 0xdfeaff
  amber       | 0xffb454
  rose        | 0xf76a9c
  aqua        | 0x36c8e8
}

pub type Ring { pub readonly layers: [Layer; 4] }

pub fn Ring.new() -> Ring { Ring { layers: [Layer(), Layer(), Layer(), Layer()] } }

// The grains of all colors in a cell.
pub fn Ring.depth(self, at: Cell) -> Int {
  Int(@layers[0].cells[at]) + @layers[1].cells[at] + @layers[2].cells[at] + @layers[3].cells[at]
}

// The grains of one color in a whole lane.
pub fn Ring.lane_grains(self, ice: Ice, lane: Lane) -> Int {
  first = cell(lane, 0)
  @layers[Int(ice)].cells[first..first + sector_count].sum(grains => Int(grains))
}

// The account has gone on from an earlier one: nothing that was poured or lost has been forgotten.
pub spec fn Ring.follows(self, earlier: Ring) -> Bool {
  every k in 0..4 {
    (now, was) = (@layers[k], earlier.layers[k])
    now.poured >= was.poured and now.fallen >= was.fallen and now.escaped >= was.escaped
  }
}

pub spec fn Ring.has_no_new_ice(self, earlier: Ring) -> Bool {
  every k in 0..4 { @layers[k].poured == earlier.layers[k].poured }
}

// Nothing has happened since an earlier ring, except that ice of this color may have been poured.
pub spec fn Ring.only_gained(self, ice: Ice, earlier: Ring) -> Bool {
  every k in 0..4 {
    (now, was) = (@layers[k], earlier.layers[k])
    if k == Int(ice) {
      now.poured >= was.poured and now.fallen == was.fallen and now.escaped == was.escaped
    } else {
      identical(now, was)
    }
  }
}

// Since an earlier ring, nothing has been poured and no ice has changed color. What a color has
// lost from the ring is just what has gone over its edges.
pub spec fn Ring.only_moved(self, earlier: Ring) -> Bool {
  @has_no_new_ice(earlier) and @follows(earlier) and every k in 0..4 {
    (now, was) = (@layers[k], earlier.layers[k])
    grains_in(was.cells) - grains_in(now.cells)
      == now.fallen - was.fallen + now.escaped - was.escaped
  }
}

pub spec fn Ring.lost(self, way: Way) -> Int {
  @layers.sum(layer => if way == :inward { layer.fallen } else { layer.escaped })
}

pub fn Ring.pour(edit self, ice: Ice, lane: Lane, sector: Sector, grains: Grains) {
  claim @only_gained(ice, old self)

  @layers[Int(ice)].pour(lane, sector, grains)
}

// Moves some of a cell's ice to another, with its colors in the proportions that they had.
pub fn Ring.carry(edit self, from: Cell, to: Cell, grains: Grains) {
  proved require from != to and grains <= @depth(from) and @depth(to) + grains <= cell_capacity
  claim @depth(from) == old @depth(from) - grains and @depth(to) == old @depth(to) + grains
  claim every at: Cell { at == from or at == to or @depth(at) == (old self).depth(at) }
  claim @only_moved(old self) and every way: Way { @lost(way) == (old self).lost(way) }

  // Each color's share is of what's still to go, so no grain is left behind by rounding.
  var wanted = Int(grains), offered = @depth(from)
  for k in 0..4 {
    invariant 0 <= wanted <= offered == @layers[k..].sum(layer => Int(layer.cells[from]))
    invariant @depth(from) - wanted == old @depth(from) - grains
    invariant @depth(to) + wanted == old @depth(to) + grains

    held = @layers[k].cells[from]
    share = share_of(wanted, held, offered)
    @layers[k].carry(from, to, u32(share))
    wanted -= share
    offered -= held
  }
}

fn share_of(wanted: Int, held: Grains, offered: Int) -> Int {
  proved require 0 <= wanted <= offered and held <= offered
  claim 0 <= result <= min(held, wanted) and wanted - result <= offered - held

  if held == 0 { 0 } else { wanted * held / offered }
}

pub fn Ring.spill(edit self, from: Cell, way: Way) {
  claim every at: Cell {
    @depth(at) == if at == from { 0 } else { (old self).depth(at) }
  }

  claim @only_moved(old self) and every edge: Way {
    @lost(edge) == (old self).lost(edge) + (if edge == way { old @depth(from) } else { 0 })
  }

  for edit layer in @layers { layer.spill(from, way) }
}

// The lanes of one zone trade ice with their neighbors. The even borders go first and then the odd
// ones, since a single sweep would carry ice farther outward than inward.
pub fn Ring.step(edit self, zone: Zone, moons: Moons, time: F64) {
  // The only pushes are those of the moons that are in the sky now.
  claim before push.along(_, pushing, _) {
    every gap in pushing {
      any moon in moons.all { identical(gap.moon, moon) }
    }
  }

  // Every border of the zone trades once, and feels all the gaps of all those moons.
  claim every border in 0..=lane_count {
    if zone_of(border) == zone { Ring.trade(border: border) called }
  }

  claim before Ring.trade(_, border, _, _) {
    zone_of(border) == zone and not Ring.trade(border: border) called
  }

  claim before Ring.trade(_, _, pushing, at) {
    identical(pushing, resonance.gaps(moons)) and identical(at, time)
  }

  // Only pouring adds to the account.
  claim @has_no_new_ice(old self) and @follows(old self)

  gaps = resonance.gaps(moons)
  first = zone * zone_lanes
  end = if zone == zone_count - 1 { lane_count + 1 } else { first + zone_lanes }
  for border in first..end by 2 {
    invariant every other in 0..=lane_count {
      (Ring.trade(border: other) called) == (first <= other < border and other % 2 == 0)
    }

    @trade(border, gaps, time)
  }

  for border in first + 1..end by 2 {
    invariant border % 2 == 1
    invariant every other in 0..=lane_count {
      (Ring.trade(border: other) called)
        == (first <= other < end and (other % 2 == 0 or other < border))
    }

    @trade(border, gaps, time)
  }
}

// The ring's outer edge goes with the last zone.
spec fn zone_of(border: Int) -> Int { min(border / zone_lanes, zone_count - 1) }

// All the colors in a cell drift together, so a band of one color moves aside for another, and only
// slowly blends with it.
fn Ring.trade(edit self, border: Border, gaps: [Gap], time: F64) {
  spec slid = shift_across(border, time)
  spec driven = (old self).drifts(border, slid, gaps, time)
  claim every k in 0..4 {
    every at in 0..cell_count {
      @layers[k].cells[at] == (old @layers)[k].after_trade(at, border, slid, driven)
    }
  }

  shift = shift_across(border, time)
  drifts = @drifts(border, shift, gaps, time)
  for edit layer in @layers { layer.trade(border, shift, drifts) }
}

fn Ring.drifts(self, border: Border, shift: Sector, gaps: [Gap], time: F64) -> Drifts {
  // Ice is driven by its own crowding and by the push of each gap, up to a limit.
  claim every sector in 0..sector_count {
    jostling = @crowding(border, sector, shift) / grains_per_drift
    pushed = gaps.sum(gap => push.felt(gap, border, sector, time))
    result[sector] == max(-fastest_drift, min(jostling + pushed, fastest_drift))
  }

  pushes = push.along(border, gaps, time)
  var drifts: Drifts = [0; sector_count]
  for sector in 0..sector_count {
    jostling = @crowding(border, sector, shift) / grains_per_drift
    drifts[sector] = as_drift(jostling + pushes.sum(each => each.at(sector)))
  }

  drifts
}

// How many more grains there are just inside a border than just outside it.
fn Ring.crowding(self, border: Border, sector: Sector, shift: Sector) -> Int {
  inside = if border == 0 { 0 } else { @depth(cell(border - 1, sector)) }
  facing = (sector + shift) % sector_count
  outside = if border == lane_count { 0 } else { @depth(cell(border, facing)) }
  inside - outside
}

// How many sectors the lane inside a border has pulled ahead of the one outside it.
fn shift_across(border: Border, time: F64) -> Sector {
  if border == 0 or border == lane_count { return 0 }
  orbit.in_sectors(orbit.lane_angle(border - 1, time) - orbit.lane_angle(border, time))
}

fn as_drift(amount: Int) -> Drift { i32(amount.clamp(-fastest_drift, fastest_drift)) }

// ## The ledger

pub type Ledger {
  pub readonly poured: Int = 0,
  pub readonly in_ring: Int = 0,
  pub readonly fallen: Int = 0,
  pub readonly escaped: Int = 0,
}
  claim @in_ring + @fallen + @escaped == @poured

pub fn Ledger.empty() -> Ledger { Ledger {} }

// The ice in the ring is counted afresh, cell by cell.
pub fn Ring.ledger(self) -> Ledger {
  claim result.in_ring == @layers.sum(layer => grains_in(layer.cells))
  claim result.poured == @layers.sum(layer => layer.poured)
  claim result.fallen == @layers.sum(layer => layer.fallen)
  claim result.escaped == @layers.sum(layer => layer.escaped)

  Ledger {
    poured: @layers.sum(layer => layer.poured),
    in_ring: @layers.sum(layer => layer.cells.sum(grains => Int(grains))),
    fallen: @layers.sum(layer => layer.fallen),
    escaped: @layers.sum(layer => layer.escaped),
  }
}
