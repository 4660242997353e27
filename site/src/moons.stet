// The moons that are in the sky.
import ./orbit

pub const nearest_orbit = 140
pub const farthest_orbit = 520

// The radius of a moon's orbit. A moon may be inside the ring, or even between it and the planet.
pub type Orbit = Int where nearest_orbit <= it <= farthest_orbit
pub type Mass = Int where 1 <= it <= 5

pub table Name | title: Str | color: u32 | home: Orbit {
  mimas        | "Mimas"    | 0xffd98a   | 432
  janus        | "Janus"    | 0x8fe3ff   | 400
  pan          | "Pan"      | 0xb9f59b   | 232
  atlas        | "Atlas"    | 0xff9fb8   | 318
  rhea         | "Rhea"     | 0xc9b0ff   | 465
  dione        | "Dione"    | 0xffab7a   | 150
}

// `angle` is in turns.
pub data Moon { key name: Name, orbit: Orbit, mass: Mass, angle: F64 = 0.0 }

// How large the moon is drawn, in lanes.
pub fn Moon.radius(self) -> F32 { 3.5 + F32(@mass) * 2.2 }

pub type Moons { pub readonly all: List<Moon> = [] }
  // No two moons share a name, so a name on a gap always means one moon.
  claim every later in 0..@all.size {
    every earlier in 0..later { @all[earlier].name != @all[later].name }
  }

pub fn Moons.new() -> Moons { Moons {} }

pub fn Moons.get(self, name: Name) -> Moon? { @all.first_where(moon => moon.name == name) }

// The name for another moon, unless all of them are taken.
pub fn Moons.free_name(self) -> Name? { Name.all.first_where(name => @get(name) is none) }

// Adds a moon, or replaces the one that has its name.
pub fn Moons.put(edit self, moon: Moon) {
  match @all.find_where(other => other.name == moon.name) {
    some(at) => @all[at] = moon
    none => @all.push(moon)
  }
}

// Adds the next moon that has a free name, at its usual orbit.
pub fn Moons.add_next(edit self) {
  name = @free_name() else return
  @put(Moon { name, orbit: name.home, mass: 2, angle: F64(Int(name)) / 6.0 })
}

pub fn Moons.change(edit self, name: Name, changed: fn(Moon) -> Moon) {
  if @get(name) is some(moon) { @put(Moon { ..changed(moon), name }) }
}

pub fn Moons.remove(edit self, name: Name) {
  claim @get(name) is none
  claim identical(@all, (old @all).filter(moon => moon.name != name))

  @all.retain(moon => moon.name != name)
}

// Each moon goes along its orbit, apart from one that the viewer is holding.
pub fn Moons.advance(edit self, seconds: F64, held: Name? = none) {
  for edit moon in @all {
    if moon.name == held { continue }
    moon.angle = (moon.angle + orbit.turns_per_second(F64(moon.orbit)) * seconds).floor_mod(1.0)
  }
}
