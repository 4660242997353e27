// Strokes, which pour ice or sweep it.
part of session

// How many times the ring's usual depth is poured in a second.
const pour_rate = 14.0

// A press begins by pouring this much, so even a tap that's over before the next frame shows.
const tap_seconds = 0.15

// The splashes of a stroke are at most this many lanes apart.
const splash_spacing = patch_spread / 2.0

type Tool = spout | broom(Track)

// A straight piece of a stroke. The spout pours for `seconds` along it.
data Leg { from: Patch, to: Patch, seconds: F64 }

// `end` is how far the stroke has come, and `unlanded` is what hasn't yet touched the ring.
type Stroke { tool: Tool, end: Patch, unlanded: List<Leg> = [] }

fn Stroke.new(has_broom: Bool, start: Patch) -> Stroke {
  Stroke { tool: if has_broom { :broom(Track()) } else { :spout }, end: start }
}

fn Stroke.extend(edit self, to: Patch, seconds: F64) {
  @unlanded.push(Leg { from: @end, to, seconds })
  @end = to
}

// A leg has no color of its own. Ice takes the one that's chosen as it lands, which is when it
// enters the account.
fn Stroke.land(edit self, edit ring: Ring, ice: Ice, time: F64) {
  claim if @tool is :spout {
    old @tool is :spout and ring.only_gained(ice, old ring)
  } else {
    old @tool is :broom(_) and is_only_heaped(ring, old ring)
  }

  claim if @tool is :broom(_) and (old @unlanded).last() is some(leg) { leg.to.is_bare(ring) }

  for leg in @unlanded {
    match edit @tool {
      :spout => leg.pour(edit ring, ice, time)
      :broom(track) => for patch in leg.from.path_to(leg.to) { track.sweep(edit ring, patch) }
    }
  }

  @unlanded.clear()
}

// A quick stroke is filled in with splashes, so that it leaves a line and not a row of dots.
fn Leg.pour(self, edit ring: Ring, ice: Ice, time: F64) {
  claim ring.only_gained(ice, old ring)

  (from, to) = (@from.place, @to.place)
  count = (F64((to - from).length()) / splash_spacing + 1.0).to_int_clamped(1, 200)
  depth = if count == 1 {
    pour_rate * @seconds
  } else {
    max(pour_rate * @seconds / F64(count), 1.0)
  }

  for k in 1..=count {
    at = from.mix(to, F32(k) / F32(count))
    (radius, angle) = (F64(at.length()), F64(angle_of(at)))
    Splash { ice, radius, angle, spread: patch_spread, depth }.land(edit ring, time)
  }
}

pub fn Session.is_pouring(self) -> Bool { @gesture() is some(:pour) and not @is_waiting() }

fn Session.patch_at(self, pixel: Vec2) -> Patch {
  Patch { place: @camera.place_at(pixel), time: @world.time }
}

// Any stroke catches up with the pointer, and the broom's with the ice that has passed under it. A
// waiting finger's stroke is kept back.
fn Session.extend_stroke(edit self, ice: Ice, seconds: F64) {
  claim (old self).only_strokes(ice, self)
  claim if @gesture() is some(:sweep) and not @is_waiting() { @is_bare_under_broom() }
  claim if @gesture() is not some(:sweep) or @is_waiting() { Track.sweep never called }

  to = @patch_at(@pointer else return)
  if edit @press is some(Press { deed: :stroke(stroke), waiting_since }) {
    stroke.extend(to, seconds)
    if waiting_since is none { stroke.land(edit @world.ring, ice, @world.time) }
  }
}

// Pouring waits for a frame, but the pointer may move again or let go before one comes.
fn Session.catch_up_pouring(edit self, ice: Ice) {
  some(Press { deed: :stroke(Stroke { tool: :spout, end, .. }), .. }) = @press else return
  to = @aim() else return
  if F64((to - end.place).length()) >= splash_spacing { @extend_stroke(ice, 0.0) }
}

// Nothing changes but a stroke, and the ice that it pours or sweeps if it isn't kept back.
spec fn Session.only_strokes(self, ice: Ice, now: Session) -> Bool {
  identical(now, Session { ..self, world: now.world, press: now.press })
    and now.gesture() == @gesture()
    and identical(now.waiting_since(), @waiting_since())
    and identical(now.world.moons, @world.moons)
    and identical(now.world.time, @world.time)
    and match @gesture() {
      some(:pour | :sweep) if @is_waiting() => identical(now.world, @world)
      some(:pour) => now.world.ring.only_gained(ice, @world.ring)
      some(:sweep) => now.has_only_swept(@world)
      else => identical(now, self)
    }
}
