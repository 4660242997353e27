// How fast things circle the planet. Angles are in turns, so that 1.0 is a whole orbit.
import ./grid { Lane, Sector, inner_radius, sector_count }

// Ice in the middle of the ring takes this long to go around.
const middle_period = 24.0
const middle_radius = 256.0

// This is Kepler's third law: the square of the period grows with the cube of the radius.
pub fn turns_per_second(radius: F64) -> F64 {
  nearness = middle_radius / radius
  nearness * nearness.sqrt() / middle_period
}

// The middle of a lane, or of where one would be if the ring were wider.
pub fn lane_radius(lane: Int) -> F64 { F64(inner_radius + lane) + 0.5 }

// Each lane carries its sectors around with it, so orbiting never has to move ice between cells.
// This is the angle at which the lane's first sector begins.
pub fn lane_angle(lane: Lane, time: F64) -> F64 {
  (turns_per_second(lane_radius(lane)) * time).floor_mod(1.0)
}

// The nearest whole number of sectors to an angle.
pub fn in_sectors(angle: F64) -> Sector {
  (angle.floor_mod(1.0) * sector_count).round().to_int_clamped(0, sector_count) % sector_count
}

// The sector of a lane that is passing an angle.
pub fn sector_at(lane: Lane, angle: F64, time: F64) -> Sector {
  in_sectors(angle - lane_angle(lane, time) - 0.5 / sector_count)
}

expect turns_per_second(256.0) == 1.0 / 24.0
expect turns_per_second(1024.0) == 1.0 / 192.0
expect [-0.25, 0.0, 0.999, 1.5].map(in_sectors) == [192, 0, 0, 128]
expect [0.001, 0.003, 0.005, 0.999].map(angle => sector_at(9, angle, 0.0)) == [0, 0, 1, 255]
