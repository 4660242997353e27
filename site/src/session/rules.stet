// What's proved of a session, one rule to a section. `Session.obey` claims the first function in
// each, and `Session.advance` claims those that begin with `frame_`. `was` is the session before
// the command or the frame, and `now` is the session after it.
//
// The 6 pixels and the 200.0 milliseconds are written out here on purpose, to check the code's.
part of session

// ## The ice's account goes on

// Only starting again begins a new account, and only a press adds ice, of the chosen color.
spec fn keeps_the_account(was: Session, command: Command, ice: Ice, now: Session) -> Bool {
  (ring, earlier) = (now.world.ring, was.world.ring)
  match command {
    :empty => every layer in ring.layers { layer.poured == 0 }
    :start_over => true
    _ if is_sweeping(was, command, now) => ring.only_moved(earlier)
    :press(_) => ring.only_gained(ice, earlier)
    :hover(_) | :tick(_) | :release if was.gesture() is some(:pour) =>
      ring.only_gained(ice, earlier)
    else => identical(ring, earlier)
  }
}

// No ice is added unless the viewer or a comet brings it.
spec fn frame_keeps_the_account(was: Session, settings: Settings, now: Session) -> Bool {
  now.world.ring.follows(was.world.ring)
    and (was.gesture() is some(:pour)
      or (settings.has_comets and Comet.debris called)
      or now.world.ring.has_no_new_ice(was.world.ring))
}

// ## The broom only moves ice, and leaves its patch bare

spec fn sweeps_cleanly(was: Session, command: Command, now: Session) -> Bool {
  if is_sweeping(was, command, now) {
    now.has_only_swept(was.world) and (command is not :press(_) or now.is_bare_under_broom())
  }
}

// The broom sweeps only while it's pressed, and then each frame ends with its patch bare.
spec fn frame_sweeps_cleanly(was: Session, now: Session) -> Bool {
  if was.gesture() is some(:sweep) and not was.is_waiting() {
    now.is_bare_under_broom()
  } else {
    Track.sweep never called
  }
}

spec fn is_sweeping(was: Session, command: Command, now: Session) -> Bool {
  match command {
    :press(_) => now.gesture() is some(:sweep)
    :hover(_) | :tick(_) | :release => was.gesture() is some(:sweep)
    else => false
  }
}

// Nothing has been poured, no moon or color has changed, and no heap is deeper than a poured one.
spec fn Session.has_only_swept(self, earlier: World) -> Bool {
  is_only_heaped(@world.ring, earlier.ring) and identical(@world.moons, earlier.moons)
}

spec fn Session.is_bare_under_broom(self) -> Bool {
  place = @aim() else return true
  Patch { place, time: @world.time }.is_bare(@world.ring)
}

// ## A moon is removed only on purpose, and that ends its push

spec fn removes_only_on_purpose(was: Session, command: Command, now: Session) -> Bool {
  // Its button removes a moon, and so does letting go of it over the planet.
  goes = every name: Name {
    if was.is_asked_to_remove(name, command) { not now.world.moons.has(name) }
  }

  // Short of Start over, nothing else does.
  stays = every name: Name {
    if was.world.moons.has(name) and not now.world.moons.has(name) {
      command is :start_over or was.is_asked_to_remove(name, command)
    }
  }

  // A drag onto the planet takes a move of over 6 pixels from the press, which ends with both the
  // pointer and the moon there. No other command can stand in for that move.
  takes_a_drag = if now.hold() is some(hold) {
    match command {
      :press(pixel) | :touch(pixel, _) => hold.is_resting_at(pixel)
      :hover(pixel) if was.hold()?.grip.tap_at is some(at) and (pixel - at).length() <= 6 =>
        hold.is_resting_at(at)
      :hover(pixel) => identical(was.hold()?.grip.offset, some(hold.grip.offset))
        and (not hold.is_dragged_onto_planet
          or are_on_planet(was.camera, pixel, pixel + hold.grip.offset))
      else => identical(now.hold(), was.hold())
    }
  }

  // A moon that's out of the sky stays out, unless the viewer adds one or starts over.
  stays_out = command is :add_moon | :start_over
    or (command is :release and was.gesture() is some(:place_moon))
    or every name: Name {
      if now.world.moons.has(name) { was.world.moons.has(name) }
    }

  goes and stays and takes_a_drag and stays_out
}

// A change of view drags no moon, and time neither removes one nor brings one back.
spec fn frame_removes_no_moon(was: Session, now: Session) -> Bool {
  identical(now.hold(), was.hold()) and now.world.moons.roster() == was.world.moons.roster()
}

// The moons that push during a frame are those that the viewer's commands have left in the sky.
spec fn frame_may_push_by(was: Session, sky: Moons) -> Bool {
  sky.roster() == was.world.moons.roster()
}

spec fn Session.is_asked_to_remove(self, name: Name, command: Command) -> Bool {
  command == :remove(name)
    or (command is :release
      and @hold() is some(hold)
      and hold.name == name
      and hold.is_dragged_onto_planet
      and @is_held_over_planet())
}

spec fn Hold.is_resting_at(self, pixel: Vec2) -> Bool {
  identical(@grip.tap_at, some(pixel)) and not @is_dragged_onto_planet
}

// ## A command changes only the moon that it's about

spec fn changes_only_its_moon(was: Session, command: Command, now: Session) -> Bool {
  (before, after) = (was.world.moons, now.world.moons)
  match command {
    :remove(name) => leaves_others(before, after, name)
    :set_orbit(name, orbit) => leaves_others(before, after, name)
      and identical(after.get(name), before.get(name).map(moon => Moon { ..moon, orbit }))
    :set_mass(name, mass) => leaves_others(before, after, name)
      and identical(after.get(name), before.get(name).map(moon => Moon { ..moon, mass }))
    :add_moon => keeps_all(before, after)
    :hover(_) => match was.gesture() {
      some(:carry(name)) => only_moves(before, after, name)
      some(:follow(id) | :carry_gap(id)) => only_carries(before, after, id)
      else => identical(after, before)
    }
    :tick(_) => was.only_catches_up(after)
    :release => match was.gesture() {
      some(:carry(name)) if was.is_held_over_planet() => leaves_others(before, after, name)
      some(:place_moon) => keeps_all(before, after)
      else => was.only_catches_up(after)
    }
    :start_over => true
    else => identical(after, before)
  }
}

// No moon changes, unless a waiting finger has dragged it or its gap.
spec fn Session.only_catches_up(self, after: Moons) -> Bool {
  match @gesture() {
    some(:carry(name)) if @is_waiting() => only_moves(@world.moons, after, name)
    some(:carry_gap(id)) if @is_waiting() => only_carries(@world.moons, after, id)
    else => identical(after, @world.moons)
  }
}

spec fn only_moves(was: Moons, now: Moons, name: Name) -> Bool {
  now.get(name)?.mass == was.get(name)?.mass and leaves_others(was, now, name)
}

// Nothing changes but the orbit of the gap's moon, and the gap stays in the ring.
spec fn only_carries(was: Moons, now: Moons, id: GapId) -> Bool {
  only_moves(was, now, id.moon)
    and identical(now.get(id.moon)?.angle, was.get(id.moon)?.angle)
    and (id.find(now) is none) == (id.find(was) is none)
}

// ## A press never switches between pouring and sweeping

spec fn keeps_to_one_gesture(
  was: Session,
  command: Command,
  settings: Settings,
  now: Session,
) -> Bool {
  // The choice of a color or the broom counts as a press begins, and no stroke begins otherwise.
  begins = match command {
    :press(_) | :touch(_, _) if settings.has_broom => now.gesture() is not some(:pour)
    :press(_) | :touch(_, _) => now.gesture() is not some(:sweep)
    else => now.gesture() is not some(:pour | :sweep) or now.gesture() == was.gesture()
  }

  // A stroke goes on until its press ends, and a tick changes no gesture at all.
  goes_on = if was.gesture() is some(:pour | :sweep) or command is :tick(_) {
    command is :press(_) | :touch(_, _) | :release | :call_off | :start_over
      or now.gesture() == was.gesture()
  }

  ends = if command is :release | :call_off { now.gesture() is none }
  begins and goes_on and ends
}

spec fn frame_keeps_to_one_gesture(was: Session, now: Session) -> Bool {
  now.gesture() == was.gesture()
}

// ## A pinch changes only the view

spec fn waits_for_a_pinch(was: Session, command: Command, now: Session) -> Bool {
  // A finger waits as it lands, and the mouse and the keys don't wait at all.
  begins = match command {
    :touch(_, time) => identical(now.waiting_since(), some(time))
    :press(_) => not now.is_waiting()
    else => true
  }

  // A second finger ends the gesture. Neither finger changes the world, and nor does any move or
  // lift that comes between or after them.
  changes_nothing = match command {
    :touch(_, _) | :call_off | :drag(_, _) | :zoom(_, _, _) => identical(now.world, was.world)
    :hover(_) | :tick(_) | :release if was.must_wait(command) or was.gesture() is none =>
      identical(now.world, was.world)
    else => true
  }

  // Nothing but a new press cuts a wait short, or begins another gesture.
  goes_on = if command is not :press(_) | :touch(_, _) and now.gesture() is not none {
    was.gesture() is not none
      and (not was.must_wait(command) or identical(now.waiting_since(), was.waiting_since()))
  }

  // A lone finger waits no longer than it must.
  ends = if was.is_waiting() and not was.must_wait(command) { not now.is_waiting() }
  begins and changes_nothing and goes_on and ends
}

// A finger that's waiting goes on waiting, and pours nothing.
spec fn frame_waits_for_a_pinch(was: Session, now: Session) -> Bool {
  identical(now.waiting_since(), was.waiting_since())
    and (not was.is_waiting()
      or Comet.debris called
      or now.world.ring.has_no_new_ice(was.world.ring))
}

// Nor does it hold a moon still.
spec fn frame_may_hold(was: Session, held: Name?) -> Bool {
  held is none or (was.gesture() is some(:carry(_)) and not was.is_waiting())
}

// A finger is no part of a pinch if it lifts, or if a fifth of a second passes without a second.
spec fn Session.must_wait(self, command: Command) -> Bool {
  landing = @waiting_since() else return false
  not (command is :release or (command is :tick(time) and time - landing > 200.0))
}

// ## Following changes no ice and no moon, and begins and ends only when it should

spec fn follows_only_as_asked(was: Session, command: Command, now: Session) -> Bool {
  // G and Escape change nothing in the world, and nor does a press on a label that's still a tap.
  changes_nothing = if command is :next_gap | :stop_following
      or (command is :press(_) | :hover(_) | :tick(_) and now.gesture() is some(:follow(_))) {
    identical(now.world, was.world)
  }

  // It's a tap for as long as it stays within 6 pixels of where it began.
  stays_a_tap = match command {
    :press(pixel) | :touch(pixel, _) if now.label_grip() is some((_, grip)) =>
      identical(grip.tap_at, some(pixel))
    :hover(pixel) if was.label_grip()?.1.tap_at is some(at) and (pixel - at).length() <= 6 =>
      identical(now.label_grip(), was.label_grip())
    else => true
  }

  // Only G or a label begins to follow a gap, and a finger's press has to be alone first.
  begins = now.study is none
    or now.study?.id() == was.study?.id()
    or command is :next_gap
    or (command is :press(_) and now.gesture() is some(:follow(id)) and now.study?.id() == id)
    or (was.is_waiting()
      and not was.must_wait(command)
      and was.gesture() is some(:follow(id) | :carry_gap(id))
      and now.study?.id() == id)

  // Following ends when it's closed, on starting over, or with its gap, and at no other time.
  ends = if command is :stop_following | :start_over {
    now.study is none
  } else {
    now.study is not none or was.study?.id().find(now.world.moons) is none
  }

  changes_nothing and stays_a_tap and begins and ends
}

// Time neither begins nor ends it.
spec fn frame_follows_only_as_asked(was: Session, now: Session) -> Bool {
  now.study?.id() == was.study?.id()
    or (now.study is none and was.study?.id().find(now.world.moons) is none)
}

// ## The markers line up only when they should

spec fn keeps_up_the_markers(was: Session, command: Command, now: Session) -> Bool {
  // A moon that's let go was held until then.
  if command is :release and was.gesture() is some(:carry(name)) {
    now.has_kept_up(was.study, name)
  } else {
    now.has_kept_up(was.study, now.carried())
  }
}

spec fn frame_keeps_up_the_markers(was: Session, now: Session) -> Bool {
  now.has_kept_up(was.study, now.carried())
}

// The study is of a moon that's in the sky, at its present orbit. The markers have just lined up if
// the gap or the orbit is new or the moon is held, and otherwise they're undisturbed.
spec fn Session.has_kept_up(self, before: Study?, held: Name?) -> Bool {
  study = @study else return true
  moon = @world.moons.get(study.id().moon) else return false
  if before?.id() != study.id() or before?.start.moon.orbit != moon.orbit or moon.name == held {
    identical(study.start.moon, moon) and identical(study.start_time, @world.time)
  } else {
    identical(@study, before)
  }
}
