// All that is simulated. Nothing here needs a GPU, so the world outlives one that is lost.
import shading { noise, smoothstep, vec2 }
import ./comet { Comet }
import ./grid { cell_count, lane_count, sector_count }
import ./moons { Moon, Moons, Name }
import ./ring { Ice, Ring, Zone, steps_per_second, usual_depth, zone_count }

const step_seconds = 1.0 / (steps_per_second * zone_count)
const seconds_between_comets = 24.0
const plenty_of_ice = cell_count * usual_depth

// `unstepped` is the time that has passed since the ring's last step.
pub type World {
  pub ring: Ring,
  pub moons: Moons,
  pub readonly time: F64 = 0.0,
  pub readonly comet: Comet? = none,
  pub has_comets: Bool = true,
  comets_seen: Size = 0,
  next_comet_time: F64 = 9.0,
  next_zone: Zone = 0,
  unstepped: F64 = 0.0,
}

// The gaps have already begun to open when the viewer arrives.
pub fn World.new() -> World {
  var world = World { ring: banded_ring(), moons: Moons() }
  world.moons.put(Moon { name: :mimas, orbit: 432, mass: 3, angle: 0.93 })
  world.moons.put(Moon { name: :pan, orbit: 232, mass: 2, angle: 0.62 })
  world.advance(3.0)
  world
}

// Orbits move smoothly, while the ring trades its ice a fixed number of times each second.
pub fn World.advance(edit self, seconds: F64, held: Name? = none) {
  // Time moves the moons along, and neither adds nor removes one. They are the only ones that push.
  claim @moons.roster() == (old @moons).roster()
  claim before Ring.step(_, _, sky, _) { sky.roster() == (old @moons).roster() }

  // The ring is never left out once a step is due.
  claim if old @unstepped + seconds >= step_seconds { Ring.step called }

  // The account goes on, and only a comet adds to it.
  claim @ring.follows(old @ring)
  claim Comet.debris called or @ring.has_no_new_ice(old @ring)
  claim if not old @has_comets { @ring.has_no_new_ice(old @ring) and @comet is none }

  if not @has_comets { @comet = none }
  var left = seconds
  while @unstepped + left >= step_seconds {
    until_step = step_seconds - @unstepped
    @glide(until_step, held)
    @step()
    left -= until_step
    @unstepped = 0.0
  }

  @glide(left, held)
  @unstepped += left
}

fn World.step(edit self) {
  // The next zone is stepped, once, under the sky just as it is now.
  claim Ring.step.calls.size == 1
  claim before Ring.step(_, zone, sky, time) {
    zone == old @next_zone and identical(sky, old @moons) and identical(time, old @time)
  }

  claim @next_zone == (old @next_zone + 1) % zone_count
  claim identical(@moons, old @moons)

  @ring.step(@next_zone, @moons, @time)
  @next_zone = (@next_zone + 1) % zone_count
  if @next_zone == 0 { @step_comet() }
}

fn World.glide(edit self, seconds: F64, held: Name?) {
  @time += seconds
  @moons.advance(seconds, held: held)
}

// Comets make up for the ice that's lost, so they stay away from a ring that has plenty.
fn World.step_comet(edit self) {
  if @comet is some(comet) {
    comet.debris(@time).land(edit @ring, @time)
    if comet.progress(@time) >= 1.0 { @comet = none }
  }

  if @time < @next_comet_time { return }
  @next_comet_time = @time + seconds_between_comets
  if @has_comets and @ring.ledger().in_ring < plenty_of_ice {
    @comet = Comet.new(@comets_seen, @time)
    @comets_seen += 1
  }
}

// ## The first ring

fn banded_ring() -> Ring {
  var ring = Ring()
  for lane in 0..lane_count {
    shares = Ice.all.map(ice => abundance(ice, F32(lane)))
    total = shares.sum()
    depth = smoothstep(-4, 24, F32(lane)) * smoothstep(190, 184, F32(lane)) * usual_depth
    for ice in Ice.all {
      grains = (depth * shares[Int(ice)] / total).to_int_clamped(0, usual_depth)
      for sector in 0..sector_count { ring.pour(ice, lane, sector, u32(grains)) }
    }
  }

  ring
}

// Each color has a part of the ring where it's most common, and noise breaks that into ringlets.
fn abundance(ice: Ice, lane: F32) -> F32 {
  (home, spread): (F32, F32) = match ice {
    :rose => (16, 30)
    :amber => (76, 38)
    :frost => (128, 30)
    :aqua => (168, 32)
  }

  ringlets = 0.25 + noise(vec2(lane * 0.31, F32(Int(ice)) * 7.3)).powi(2) * 2
  ringlets * (0.12 + (-((lane - home) / spread).powi(2)).exp())
}
