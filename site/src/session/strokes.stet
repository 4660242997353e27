// Strokes, which pour ice or sweep it.
part of session

// How many times the ring's usual depth is poured in a second.
const pour_rate = 14.0

// The splashes of a stroke are at most this many lanes apart.
const splash_spacing = patch_spread / 2.0

// Pouring waits for a frame, but the pointer may move again or let go before one comes.
fn Session.catch_up_stroke(edit self, ice: Ice) {
  if @gesture is not some(:pour) { return }
  from = @poured_at else return
  to = @aim() else return
  if F64((to - from).length()) >= splash_spacing { @pour(ice, 0.0) }
}

// A quick stroke is filled in with splashes, so that it leaves a line and not a row of dots.
fn Session.pour(edit self, ice: Ice, seconds: F64) {
  claim @world.ring.only_gained(ice, old @world.ring)

  to = @aim() else return
  from = @poured_at else to
  @poured_at = to
  count = (F64((to - from).length()) / splash_spacing + 1.0).to_int_clamped(1, 200)
  depth = if count == 1 { pour_rate * seconds } else { max(pour_rate * seconds / F64(count), 1.0) }
  for k in 1..=count {
    at = from.mix(to, F32(k) / F32(count))
    (radius, angle) = (F64(at.length()), F64(angle_of(at)))
    splash = Splash { ice, radius, angle, spread: patch_spread, depth }
    if edit @waiting is some(touch) {
      touch.splashes.push(splash)
    } else {
      splash.land(edit @world.ring, @world.time)
    }
  }
}

// The broom catches up with the pointer, and with the ice that has passed under it meanwhile.
fn Session.sweep(edit self) {
  claim @has_only_swept(old @world)
  claim identical(@waiting?.landed_at, old @waiting?.landed_at)
  claim if old @waiting is none {
    @is_bare_under_broom()
  } else {
    identical(@world, old @world) and Track.sweep never called
  }

  place = @aim() else return
  to = Patch { place, time: @world.time }
  for patch in (@swept_at else to).path_to(to) {
    if edit @waiting is some(touch) {
      touch.patches.push(patch)
    } else {
      @track.sweep(edit @world.ring, patch)
    }
  }

  @swept_at = to
}
