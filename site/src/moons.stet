// The moons that are in the sky.
import ./orbit

pub const nearest_orbit = 140
pub const farthest_orbit = 520

// The radius of a moon's orbit. A moon may be inside the ring, or even between it and the planet.
pub type Orbit = Int where nearest_orbit <= it <= farthest_orbit
pub type Mass = Int where 1 <= it <= 5

pub table Name | title: Str | color: u32 | home: Orbit {
  mimas        | "Mimas"    | 0xffd98a   | 432
  janus        | "Janus"    | 0x8fe3ff   | 400
  pan          | "Pan"      | 0xb9f59b   | 232
  atlas        | "Atlas"    | 0xff9fb8   | 318
  rhea         | "Rhea"     | 0xc9b0ff   | 465
  dione        | "Dione"    | 0xffab7a   | 150
}

// `angle` is in turns.
pub data Moon { key name: Name, orbit: Orbit, mass: Mass, angle: F64 = 0.0 }

// How large the moon is drawn, in lanes.
pub fn Moon.radius(self) -> F32 { 3.5 + F32(@mass) * 2.2 }

pub type Moons { pub readonly all: List<Moon> = [] }
  // No two moons share a name, so a name on a gap always means one moon.
  claim every later in 0..@all.size {
    every earlier in 0..later { @all[earlier].name != @all[later].name }
  }

// All there is to know about the sky, apart from how far each moon has gone around its orbit.
pub spec fn Moons.roster(self) -> [(Name, Orbit, Mass)] {
  @all.map(moon => (moon.name, moon.orbit, moon.mass))
}

pub spec fn Moons.has(self, name: Name) -> Bool {
  any moon in @all { moon.name == name }
}

// Apart from the one that's named, no moon has come, gone or changed.
pub spec fn leaves_others(before: Moons, after: Moons, name: Name) -> Bool {
  every other: Name {
    other == name or identical(after.get(other), before.get(other))
  }
}

pub spec fn keeps_all(before: Moons, after: Moons) -> Bool {
  every moon in before.all { identical(after.get(moon.name), some(moon)) }
}

pub fn Moons.new() -> Moons {
  claim result.all.is_empty()

  Moons {}
}

pub fn Moons.get(self, name: Name) -> Moon? {
  claim (result is none) == not @has(name)
  claim every moon in @all {
    if moon.name == name { identical(result, some(moon)) }
  }

  @all.first_where(moon => moon.name == name)
}

// The name for another moon, unless all of them are taken.
pub fn Moons.free_name(self) -> Name? {
  claim if result is some(name) {
    not @has(name)
  } else {
    every name: Name { @has(name) }
  }

  Name.all.first_where(name => @get(name) is none)
}

// Adds a moon, or replaces the one that has its name.
pub fn Moons.put(edit self, moon: Moon) {
  claim identical(@get(moon.name), some(moon))
  claim leaves_others(old self, self, moon.name)

  match @all.find_where(other => other.name == moon.name) {
    some(at) => @all[at] = moon
    none => @all.push(moon)
  }
}

// Adds the next moon that has a free name, at its usual orbit.
pub fn Moons.add_next(edit self) {
  claim match (old self).free_name() {
    some(name) => @get(name)?.orbit == name.home and leaves_others(old self, self, name)
    none => identical(self, old self)
  }

  name = @free_name() else return
  @put(Moon { name, orbit: name.home, mass: 2, angle: F64(Int(name)) / 6.0 })
}

// A change that arrives after its moon has been removed doesn't bring it back.
pub fn Moons.change(edit self, name: Name, changed: fn(Moon) -> Moon) {
  claim match (old self).get(name) {
    some(moon) => identical(@get(name), some(Moon { ..changed(moon), name }))
    none => identical(self, old self)
  }

  claim leaves_others(old self, self, name)

  if @get(name) is some(moon) { @put(Moon { ..changed(moon), name }) }
}

pub fn Moons.remove(edit self, name: Name) {
  claim not @has(name)
  claim @get(name) is none
  claim identical(@all, (old @all).filter(moon => moon.name != name))
  claim leaves_others(old self, self, name)

  @all.retain(moon => moon.name != name)
}

// Each moon goes along its orbit, apart from one that the viewer is holding.
pub fn Moons.advance(edit self, seconds: F64, held: Name? = none) {
  claim @roster() == (old self).roster()
  claim every at, moon in old @all {
    if moon.name == held { identical(@all[at], moon) }
  }

  for edit moon in @all {
    if moon.name == held { continue }
    moon.angle = (moon.angle + orbit.turns_per_second(F64(moon.orbit)) * seconds).floor_mod(1.0)
  }
}
