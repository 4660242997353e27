// A press, from its beginning to its end, and a finger's wait to see if it's part of a pinch.
part of session

// A press on a label or a moon is still a tap while it stays within this many pixels.
const tap_slack: F32 = 6

// A finger waits this many milliseconds for a second one.
pub const pinch_delay = 200.0

// What a press does, as the page is told. It's chosen by what is under the pointer, and lasts until
// the release. `no_room` is a press that would place a moon if the sky weren't full. `follow` is on
// a label, and turns into `carry_gap` if it's dragged.
pub type Gesture =
  | pour
  | sweep
  | carry(Name)
  | follow(GapId)
  | carry_gap(GapId)
  | place_moon
  | no_room
  | pan
  | nothing

// `waiting_since` is when a finger landed, for as long as it may be the first of a pinch. Its deed
// is chosen at once and keeps up with it, but doesn't change the world until the wait is over.
type Press { deed: Deed, waiting_since: F64? }

// A gesture that's under way, with all that it has to remember.
type Deed = stroke(Stroke) | moon(Hold) | label(GapId, Grip) | place_moon | no_room | pan | nothing

// How the pointer has caught a moon or a label. `offset` runs from the pointer to the moon or the
// label's dot, so that neither jumps. `tap_at` is where it was pressed, until it strays from there.
type Grip { offset: Vec2, tap_at: Vec2? }

fn Grip.new(pointer: Vec2, caught: Vec2) -> Grip {
  Grip { offset: caught - pointer, tap_at: pointer }
}

fn Grip.is_tap(self) -> Bool { @tap_at is not none }

fn Grip.move_to(edit self, pointer: Vec2) {
  if @tap_at is some(at) and (pointer - at).length() <= tap_slack { return }
  @tap_at = none
}

pub fn Session.gesture(self) -> Gesture? {
  press = try @press
  match press.deed {
    :stroke(stroke) => if stroke.tool is :spout { :pour } else { :sweep }
    :moon(hold) => :carry(hold.name)
    :label(id, grip) => if grip.is_tap() { :follow(id) } else { :carry_gap(id) }
    :place_moon => :place_moon
    :no_room => :no_room
    :pan => :pan
    :nothing => :nothing
  }
}

fn Session.waiting_since(self) -> F64? { try @press?.waiting_since }

fn Session.is_waiting(self) -> Bool { @waiting_since() is not none }

// A press takes the place of any that's under way.
fn Session.begin_press(edit self, pixel: Vec2, waiting_since: F64?, settings: Settings) {
  @pointer = pixel
  @press = Press { deed: @deed_at(pixel, settings), waiting_since }
  @extend_stroke(settings.ice, tap_seconds)
  @follow_pressed_label()
}

fn Session.deed_at(self, pixel: Vec2, settings: Settings) -> Deed {
  match @target_at(pixel) {
    :moon(moon) => {
      grip = Grip(pixel, @pixel_of(moon))
      :moon(Hold { name: moon.name, grip, place: @camera.place_at(pixel + grip.offset) })
    }
    :label(mark) => :label(mark.gap.id(), Grip(pixel, mark.dot_in_lane(@camera)))
    :ring => :stroke(Stroke(settings.has_broom, @patch_at(pixel)))
    :sky => :place_moon
    :full_sky => :no_room
    :nothing => :nothing
  }
}

// This and `release` claim their share of the rules, so that the proof of `obey` needn't open them.
fn Session.move_pointer(edit self, pixel: Vec2, ice: Ice) {
  claim removes_only_on_purpose(old self, :hover(pixel), self)
  claim changes_only_its_moon(old self, :hover(pixel), self)
  claim follows_only_as_asked(old self, :hover(pixel), self)
  claim identical(@study, old @study) and identical(@world.time, old @world.time)

  @catch_up_pouring(ice)
  if edit @press is some(press) {
    match edit press.deed {
      :moon(hold) => hold.move(@camera, @pointer else pixel, pixel)
      :label(_, grip) => grip.move_to(pixel)
      else => {}
    }
  }

  @pointer = pixel
  @pull()
  if @gesture() is some(:sweep) { @extend_stroke(ice, 0.0) }
}

// Whatever is being carried comes to the pointer.
fn Session.pull(edit self) {
  if @is_waiting() { return }
  if @hold() is some(hold) { @carry_moon(hold) }
  if @label_grip() is some((id, grip)) and not grip.is_tap() and @pointer is some(pixel) {
    @carry_gap(id, pixel + grip.offset)
  }
}

// The finger is alone, so the world catches up with all that it has done since it landed.
fn Session.stop_waiting(edit self, ice: Ice) {
  claim @gesture() == old @gesture() and @is_held_over_planet() == old @is_held_over_planet()
  claim identical(@hold(), old @hold()) and (old self).only_catches_up(@world.moons)
  claim identical(@study, old @study)
    or (old @is_waiting()
      and old @gesture() is some(:follow(id) | :carry_gap(id))
      and old @study?.id() != id
      and @has_just_begun(id))

  claim match old @gesture() {
    some(:pour) => @world.ring.only_gained(ice, old @world.ring)
    some(:sweep) => @has_only_swept(old @world)
    else => identical(@world.ring, old @world.ring)
  }

  if not @is_waiting() { return }
  if edit @press is some(press) {
    press.waiting_since = none
    if edit press.deed is :stroke(stroke) { stroke.land(edit @world.ring, ice, @world.time) }
  }

  @follow_pressed_label()
  @pull()
}

fn Session.release(edit self, ice: Ice) {
  claim removes_only_on_purpose(old self, :release, self)
  claim changes_only_its_moon(old self, :release, self)
  claim follows_only_as_asked(old self, :release, self)
  claim keeps_up_the_markers(old self, :release, self)

  @catch_up_pouring(ice)
  @stop_waiting(ice)
  match @gesture() {
    some(:carry(name)) if @is_held_over_planet() => @world.moons.remove(name)
    some(:place_moon) => if @new_moon() is some(moon) { @world.moons.put(moon) }
    else => {}
  }

  // Even a finger's quickest tap holds a moon for a moment.
  @keep_up_study()
  @press = none
}

// A press that turns into a drag was never meant to place a moon.
fn Session.drag(edit self, from: Vec2, to: Vec2) {
  if edit @press is some(press) and press.deed is :place_moon | :no_room | :nothing | :pan {
    press.deed = :pan
    @move_view(from, to, 1)
  }
}
