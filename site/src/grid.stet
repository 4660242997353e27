// The circular grid that the ring lies on. Lanes are circles around the planet, counted from the
// inside, and each is cut into sectors. All distances in the world are measured in lane widths.

pub const planet_radius = 128
pub const inner_radius = 160
pub const lane_count = 192
pub const outer_radius = inner_radius + lane_count
pub const sector_count = 256
pub const cell_count = lane_count * sector_count

pub type Lane = Int where 0 <= it < lane_count
pub type Sector = Int where 0 <= it < sector_count

// Border n is the inner side of lane n. The first and last borders are the edges of the ring.
pub type Border = Int where 0 <= it <= lane_count

// The two ways to go straight across the lanes.
pub table Way | step: Int {
  inward      | -1
  outward     | 1
}

// A cell's position in a list of all the cells, which goes lane by lane.
pub type Cell = Int where 0 <= it < cell_count

pub fn cell(lane: Lane, sector: Sector) -> Cell {
  claim result / sector_count == lane and result % sector_count == sector

  lane * sector_count + sector
}
