// One viewer's time with the world: where they're looking, and what their hand is doing.
import shading { Vec2 }
import ./broom { Patch, Track, is_within_brim }
import ./camera { Camera, Viewpoint, angle_of, polar }
import ./comet { Comet }
import ./controls { Command, Settings }
import ./grid { inner_radius, lane_count, outer_radius }
import ./markers
import ./marks { Mark, Pin }
import ./moons { Moon, Moons, Name, farthest_orbit, keeps_all, leaves_others, nearest_orbit }
import ./resonance { GapId }
import ./ring { Ice, Ring }
import ./splash { Splash, patch_spread }
import ./study { Study, next_gap }
import ./world { World }

part session/pointing, session/press, session/strokes, session/carrying, session/following

// `poured_at` is where the last splash of the present stroke landed, in the ring's plane. If it's
// the broom's stroke, `swept_at` is its last patch, and `track` is all that it has swept. `grip`
// runs from the pointer to the moon or the dot that it carries, so that neither jumps when caught.
// `clock` keeps running while the world is paused. `study` is of the gap that's being followed, and
// `label_angle` is where its label stays. `labels` are those that the viewer can see.
pub type Session {
  pub readonly world: World,
  pub readonly camera: Camera,
  pub readonly pointer: Vec2? = none,
  pub readonly gesture: Gesture? = none,
  pub readonly clock: F64 = 0.0,
  pub readonly study: Study? = none,
  viewpoint: Viewpoint = Viewpoint {},
  poured_at: Vec2? = none,
  swept_at: Patch? = none,
  track: Track = Track(),
  pressed_at: Vec2 = Vec2.zero(),
  grip: Vec2 = Vec2.zero(),
  hold: Hold = Hold {},
  waiting: Touch? = none,
  labels: List<Mark> = [],
  label_angle: F32? = none,
}

pub fn Session.new(window: Vec2) -> Session {
  Session { world: World(), camera: Viewpoint {}.camera(window) }
}

pub fn Session.obey(edit self, command: Command, settings: Settings) {
  // A moon that's out of the sky stays out, unless the viewer adds one or starts over.
  claim command is :add_moon | :start_over
    or (command is :release and old @gesture is some(:place_moon))
    or every name: Name {
      if @world.moons.has(name) { (old @world.moons).has(name) }
    }

  claim (old self).may_lead_to(command, @world.moons)

  // Short of Start over, a moon goes only by its button, or by being let go after a drag onto the
  // planet.
  claim every name: Name {
    if (old @world.moons).has(name) and not @world.moons.has(name) {
      command is :start_over
        or command == :remove(name)
        or (command is :release
          and old @gesture == some(:carry(name))
          and old @hold.drag is :onto_planet)
    }
  }

  // A drag takes a move of over 6 pixels from the press, and nothing but a move takes it anywhere.
  claim if @gesture is some(:carry(_)) {
    match command {
      :press(pixel) | :touch(pixel, _) => identical(@hold.drag, Drag.resting(pixel))
      :hover(pixel) => (old self).may_drag_to(pixel, @hold.drag)
      else => identical(@hold, old @hold)
    }
  }

  // Pouring begins only with a press, and every gesture ends with the release.
  claim if @gesture is some(:pour) {
    command is :press(_) | :touch(_, _) or old @gesture is some(:pour)
  }

  claim if command is :release | :leave { @gesture is none }

  // The choice of the broom counts as a press begins, and not again until that has ended.
  claim if command is :press(_) | :touch(_, _) {
    if settings.has_broom { @gesture is not some(:pour) } else { @gesture is not some(:sweep) }
  } else {
    @gesture is not some(:sweep) or old @gesture is some(:sweep)
  }

  claim if old @gesture is some(:pour | :sweep) {
    command is :press(_) | :touch(_, _) | :release | :leave | :start_over
      or @gesture == old @gesture
  }

  // A pinch changes only the view. Its first finger waits, its second ends the gesture, and neither
  // they nor any move or lift that comes between or after them changes the world.
  claim if command is :touch(_, time) { identical(@waiting?.landed_at, some(time)) }
  claim if command is :touch(_, _) | :leave | :drag(_, _) | :zoom(_, _, _) {
    identical(@world, old @world)
  }

  spec must_wait = old @waiting is some(touch) and not touch.is_alone_after(command)
  claim if command is :hover(_) | :tick(_) | :release and (must_wait or old @gesture is none) {
    identical(@world, old @world)
  }

  // Nothing but a new press cuts a wait short, or begins another gesture.
  claim if command is not :press(_) | :touch(_, _) and @gesture is not none {
    old @gesture is not none
      and (not must_wait or identical(@waiting?.landed_at, old @waiting?.landed_at))
  }

  // A lone finger waits no longer than that, and the mouse and the keys don't wait at all.
  claim if old @waiting is some(touch) and touch.is_alone_after(command) { @waiting is none }
  claim if command is :press(_) { @waiting is none }
  claim if command is :tick(_) { @gesture == old @gesture }

  // Only starting again begins a new account, and only a press adds ice, of the chosen color.
  // The broom only moves ice.
  claim match command {
    :empty => every layer in @world.ring.layers { layer.poured == 0 }
    :start_over => true
    :press(_) if @gesture is some(:sweep) => @has_only_swept(old @world) and @is_bare_under_broom()
    :press(_) => @world.ring.only_gained(settings.ice, old @world.ring)
    :hover(_) | :tick(_) | :release if old @gesture is some(:sweep) => @has_only_swept(old @world)
    :hover(_) | :tick(_) | :release if old @gesture is some(:pour) =>
      @world.ring.only_gained(settings.ice, old @world.ring)
    else => identical(@world.ring, old @world.ring)
  }

  // Following changes nothing in the world, and nor does a press on a label that stays a tap.
  claim if command is :next_gap | :stop_following { identical(@world, old @world) }
  claim if command is :press(_) | :hover(_) | :tick(_) and @gesture is some(:follow(_)) {
    identical(@world, old @world)
  }

  claim if old @gesture is some(:follow(_))
      and command is :hover(pixel)
      and (pixel - old @pressed_at).length() <= 6 {
    @gesture == old @gesture
  }

  // Only G or a label begins to follow a gap, and a finger's press has to be alone first.
  claim @study is none
    or @study?.id() == old @study?.id()
    or command is :next_gap
    or (command is :press(_) and @gesture is some(:follow(id)) and @study?.id() == id)
    or (old @waiting is not none
      and not must_wait
      and old @gesture is some(:follow(id) | :carry_gap(id))
      and @study?.id() == id)

  // Following ends when it's closed, on starting over, or with its gap, and at no other time.
  claim if command is :stop_following | :start_over { @study is none }
  claim if @study is none and old @study is some(study) {
    command is :stop_following | :start_over or study.id().find(@world.moons) is none
  }

  // A moon that's let go was held until then.
  claim if command is :release and old @gesture is some(:carry(name)) {
    @has_kept_up(old @study, name)
  } else {
    @has_kept_up(old @study, @carried())
  }

  if command is :hover(_) | :release { @catch_up_stroke(settings.ice) }
  match command {
    :hover(pixel) => @hover(pixel)
    :press(pixel) => @press(pixel, none, settings)
    :touch(pixel, time) => @press(pixel, Touch { landed_at: time }, settings)
    :tick(time) => if @waiting is some(touch) and time - touch.landed_at > pinch_delay {
      @stop_waiting(settings.ice)
    }
    :release => @release(settings.ice)
    :leave => (@pointer, @gesture, @waiting) = (none, none, none)
    :add_moon => @world.moons.add_next()
    :set_orbit(name, orbit) => @world.moons.change(name, moon => Moon { ..moon, orbit })
    :set_mass(name, mass) => @world.moons.change(name, moon => Moon { ..moon, mass })
    :remove(name) => @world.moons.remove(name)
    :next_gap => if next_gap(@study?.id(), @world.moons) is some(id) { @follow_gap(id) }
    :stop_following => @study = none
    :empty => @world.ring = Ring()
    :start_over => (@world, @gesture, @waiting, @study) = (World(), none, none, none)
    :drag(from, to) => @drag(from, to)
    :zoom(from, to, factor) => @move_view(from, to, factor)
  }

  @keep_up_study()
}

spec fn Session.may_drag_to(self, pixel: Vec2, now: Drag) -> Bool {
  if @hold.drag is :resting(at) and (pixel - at).length() <= 6 { return identical(now, @hold.drag) }
  now is not :onto_planet or @are_on_planet(pixel, pixel + @grip)
}

// Nothing has been poured, no moon or color has changed, and no heap is deeper than a poured one.
spec fn Session.has_only_swept(self, earlier: World) -> Bool {
  @world.ring.only_moved(earlier.ring)
    and is_within_brim(@world.ring, earlier.ring)
    and identical(@world.moons, earlier.moons)
}

spec fn Session.is_bare_under_broom(self) -> Bool {
  place = @aim() else return true
  Patch { place, time: @world.time }.is_bare(@world.ring)
}

// A finger is no part of a pinch if it lifts, or if a fifth of a second passes without a second.
spec fn Touch.is_alone_after(self, command: Command) -> Bool {
  command is :release or (command is :tick(time) and time - @landed_at > 200.0)
}

// Each command does what it says to the moon that it's about, and changes no other.
spec fn Session.may_lead_to(self, command: Command, now: Moons) -> Bool {
  was = @world.moons
  match command {
    :remove(name) => not now.has(name) and leaves_others(was, now, name)
    :set_orbit(name, orbit) => identical(
      now.get(name),
      was.get(name).map(moon => Moon { ..moon, orbit }),
    ) and leaves_others(was, now, name)
    :set_mass(name, mass) => identical(
      now.get(name),
      was.get(name).map(moon => Moon { ..moon, mass }),
    ) and leaves_others(was, now, name)
    :add_moon => keeps_all(was, now)
    :hover(_) => match @gesture {
      some(:carry(name)) => only_moves(was, now, name)
      some(:follow(id) | :carry_gap(id)) => only_carries(was, now, id)
      else => identical(now, was)
    }
    :tick(_) => match @gesture {
      some(:carry(name)) if @waiting is not none => only_moves(was, now, name)
      some(:carry_gap(id)) if @waiting is not none => only_carries(was, now, id)
      else => identical(now, was)
    }
    :release => match @gesture {
      some(:carry(name)) if @is_held_over_planet() =>
        not now.has(name) and leaves_others(was, now, name)
      some(:carry(name)) if @waiting is not none => only_moves(was, now, name)
      some(:carry_gap(id)) if @waiting is not none => only_carries(was, now, id)
      some(:place_moon) => keeps_all(was, now)
      else => identical(now, was)
    }
    :start_over => true
    else => identical(now, was)
  }
}

spec fn only_moves(was: Moons, now: Moons, name: Name) -> Bool {
  now.get(name)?.mass == was.get(name)?.mass and leaves_others(was, now, name)
}

// Nothing changes but the orbit of the gap's moon, and the gap stays in the ring.
spec fn only_carries(was: Moons, now: Moons, id: GapId) -> Bool {
  only_moves(was, now, id.moon)
    and identical(now.get(id.moon)?.angle, was.get(id.moon)?.angle)
    and (id.find(now) is none) == (id.find(was) is none)
}

// The study is of a moon that's in the sky, at its present orbit. The markers have just lined up if
// the gap or the orbit is new or the moon is held, and otherwise they're undisturbed.
spec fn Session.has_kept_up(self, before: Study?, held: Name?) -> Bool {
  study = @study else return true
  moon = @world.moons.get(study.id().moon) else return false
  if before?.id() != study.id() or before?.start.moon.orbit != moon.orbit or moon.name == held {
    identical(study.start.moon, moon) and identical(study.start_time, @world.time)
  } else {
    identical(@study, before)
  }
}

pub fn Session.advance(edit self, seconds: F64, window: Vec2, settings: Settings) {
  // The moons that push during a frame are those that the viewer's commands have left in the sky.
  claim before Ring.step(_, _, sky, _) { sky.roster() == (old @world.moons).roster() }
  claim @world.moons.roster() == (old @world.moons).roster()

  // A change of view drags no moon.
  claim identical(@hold, old @hold)

  // The world goes forward once, at the chosen pace.
  claim World.advance.calls.size == 1
  claim before World.advance(_, passed, _) { identical(passed, seconds * settings.pace.speed) }

  // The account goes on, and no ice is added unless the viewer or a comet brings it.
  claim @world.ring.follows(old @world.ring)
  claim old @gesture is some(:pour)
    or Comet.debris called
    or @world.ring.has_no_new_ice(old @world.ring)
  claim if old @gesture is not some(:pour) and not settings.has_comets {
    @world.ring.has_no_new_ice(old @world.ring)
  }

  // A finger that's waiting goes on waiting, and neither pours nor holds a moon back.
  claim identical(@waiting?.landed_at, old @waiting?.landed_at) and @gesture == old @gesture
  claim if old @waiting is not none {
    Comet.debris called or @world.ring.has_no_new_ice(old @world.ring)
  }

  // The broom sweeps only while it's pressed, and then each frame ends with its patch bare.
  spec is_sweeping = old @gesture is some(:sweep) and old @waiting is none
  claim if is_sweeping { @is_bare_under_broom() } else { Track.sweep never called }

  claim before World.advance(_, _, held) {
    held is none or (old @gesture is some(:carry(_)) and old @waiting is none)
  }

  // Time neither begins nor ends a study, and doesn't disturb one unless its moon is held.
  claim @study?.id() == (old @study?.id())
    or (@study is none and old @study?.id().find(@world.moons) is none)
  claim @has_kept_up(old @study, @carried())

  @clock += seconds
  @viewpoint.tilt(settings.is_from_above, F32(seconds))
  @camera = @viewpoint.camera(window)
  @world.has_comets = settings.has_comets
  @world.advance(seconds * settings.pace.speed, held: @carried())
  @keep_up_study()
  if @gesture is some(:pour) { @pour(settings.ice, seconds * max(settings.pace.speed, 1.0)) }
  if @gesture is some(:sweep) { @sweep() }
}

fn Session.move_view(edit self, from: Vec2, to: Vec2, factor: F32) {
  @viewpoint.move(@camera.window, from, to, factor)
  @camera = @viewpoint.camera(@camera.window)
}
