// All the ice of one color, counted in whole grains. Other modules can only change a Layer through
// the methods here, so its account balances whatever they ask for.
import ./grid { Border, Cell, Lane, Sector, Way, cell, cell_count, lane_count, sector_count }

pub const cell_capacity = 1_000_000

// Shares of a cell's ice are fractions of this.
pub const whole_share = 65_536
pub const fastest_drift = whole_share / 2

// Neighbors swap this share of their ice in every trade, even when nothing drives it either way.
const mixing_share = 80

pub type Grains = u32 where it <= cell_capacity

// The share of a cell's ice that is driven across a border in one trade. Outward is positive.
pub type Drift = i32 where -fastest_drift <= it <= fastest_drift

// There is a drift for each sector of a border.
pub type Drifts = [Drift; sector_count]

pub type Layer {
  pub readonly cells: List<Grains>,
  pub readonly poured: Size = 0,
  pub readonly fallen: Size = 0,
  pub readonly escaped: Size = 0,
} where cells.size == cell_count
  // Ice in the ring plus ice lost at its edges always equals ice poured.
  claim grains_in(@cells) + @fallen + @escaped == @poured

pub spec fn grains_in(cells: [Grains]) -> Int { cells.sum(grains => Int(grains)) }

pub fn Layer.new() -> Layer {
  claim result.poured == 0

  Layer { cells: List.filled(cell_count, 0) }
}

// Adds ice to one cell. Whatever doesn't fit stays in the jug, and isn't counted as poured.
pub fn Layer.pour(edit self, lane: Lane, sector: Sector, grains: Grains) {
  spec at = cell(lane, sector)
  claim @cells[at] == min((old @cells)[at] + grains, cell_capacity)
  claim every other in 0..cell_count { other == at or @cells[other] == (old @cells)[other] }
  claim @fallen == old @fallen and @escaped == old @escaped

  added = min(grains, cell_capacity - @cells[cell(lane, sector)])
  @cells[cell(lane, sector)] += added
  @poured += added
}

pub fn Layer.carry(edit self, from: Cell, to: Cell, grains: Grains) {
  proved require from != to and grains <= @cells[from] and @cells[to] + grains <= cell_capacity

  @cells[from] -= grains
  @cells[to] += grains
}

// All the ice in a cell goes over one of the ring's edges.
pub fn Layer.spill(edit self, from: Cell, way: Way) {
  match way {
    :inward => @fallen += @cells[from]
    :outward => @escaped += @cells[from]
  }

  @cells[from] = 0
}

// Moves ice across one border. Beyond the ring's edges there is only empty space, so what crosses
// an edge is lost.
//
// Lanes slide past each other, so sector n of the inner lane touches sector n + shift of the outer
// one. The drifts are listed by the inner lane's sectors.
pub fn Layer.trade(edit self, border: Border, shift: Sector, drifts: Drifts) {
  claim every at in 0..cell_count {
    @cells[at] == (old self).after_trade(at, border, shift, drifts)
  }

  claim @poured == old @poured
  claim if border == 0 { @fallen >= old @fallen } else { @fallen == old @fallen }
  claim if border == lane_count { @escaped >= old @escaped } else { @escaped == old @escaped }

  // Only the lanes that touch the border change.
  claim every at in 0..cell_count {
    border - 1 <= at / sector_count <= border or @cells[at] == (old @cells)[at]
  }

  for sector in 0..sector_count {
    invariant every at in 0..cell_count {
      @cells[at]
        == if inner_sector(at, border, shift) < sector {
          (old self).after_trade(at, border, shift, drifts)
        } else {
          (old @cells)[at]
        }
    }

    (facing, drift) = ((sector + shift) % sector_count, drifts[sector])
    match border {
      0 => @fall(cell(0, facing), drift)
      grid.lane_count => @escape(cell(lane_count - 1, sector), drift)
      else => @exchange(cell(border - 1, sector), cell(border, facing), drift)
    }
  }
}

// What a cell holds after a trade: it gives or gets just what crosses the border beside it.
pub spec fn Layer.after_trade(
  self,
  at: Cell,
  border: Border,
  shift: Sector,
  drifts: Drifts,
) -> Int {
  sector = inner_sector(at, border, shift)
  inner = @grains_at(border - 1, sector)
  outer = @grains_at(border, (sector + shift) % sector_count)
  lane = at / sector_count
  if lane == border - 1 { return inner - crossing(inner, outer, drifts[sector]) }
  if lane == border { return outer + crossing(inner, outer, drifts[sector]) }
  @cells[at]
}

// The sector of the inner lane in which a cell beside the border trades.
spec fn inner_sector(at: Cell, border: Border, shift: Sector) -> Sector {
  (if at / sector_count == border { at + sector_count - shift } else { at }) % sector_count
}

spec fn Layer.grains_at(self, lane: Int, sector: Sector) -> Grains {
  if 0 <= lane < lane_count { @cells[lane * sector_count + sector] } else { 0 }
}

fn Layer.fall(edit self, at: Cell, drift: Drift) {
  lost = -crossing(0, @cells[at], drift)
  @cells[at] -= u32(lost)
  @fallen += lost
}

fn Layer.escape(edit self, at: Cell, drift: Drift) {
  lost = crossing(@cells[at], 0, drift)
  @cells[at] -= u32(lost)
  @escaped += lost
}

fn Layer.exchange(edit self, inner: Cell, outer: Cell, drift: Drift) {
  require inner != outer

  moved = crossing(@cells[inner], @cells[outer], drift)
  @cells[inner] = u32(@cells[inner] - moved)
  @cells[outer] = u32(@cells[outer] + moved)
}

// How many grains go from the inner cell to the outer one. It's negative if they go the other way.
fn crossing(inner: Grains, outer: Grains, drift: Drift) -> Int {
  // No cell gives more than it has, or gets more than it can hold.
  claim 0 <= inner - result <= cell_capacity and 0 <= outer + result <= cell_capacity

  // Left alone, ice only moves from the fuller cell to the emptier one.
  claim if drift == 0 { min(inner, outer) <= inner - result <= max(inner, outer) }

  // Between cells that are equally full, ice never goes against its drift.
  claim if inner == outer {
    if drift > 0 { result >= 0 } else { result <= 0 }
  }

  // And it does move, unless there's no room or the drift's share is less than a grain.
  claim if inner == outer < cell_capacity and Int(drift).abs() * inner >= whole_share {
    result != 0
  }

  driven = Int(drift) * (if drift > 0 { inner } else { outer })
  mixed = (Int(inner) - outer) * mixing_share
  ((driven + mixed) / whole_share).clamp(Int(inner) - cell_capacity, cell_capacity - Int(outer))
}
