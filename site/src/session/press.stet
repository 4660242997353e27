// A press, from its beginning to its end, and a finger's wait to see if it's part of a pinch.
part of session

// A press on a label or a moon is still a tap while it stays within this many pixels.
const tap_slack: F32 = 6

// A finger waits this many milliseconds for a second one.
pub const pinch_delay = 200.0

// What a press does. It's chosen by what is under the pointer, and lasts until the release.
// `no_room` is a press that would place a moon if the sky weren't full. `follow` is on a label, and
// turns into `carry_gap` if it's dragged.
pub type Gesture =
  | pour
  | sweep
  | carry(Name)
  | follow(GapId)
  | carry_gap(GapId)
  | place_moon
  | no_room
  | pan
  | nothing

// A finger that may be the first of a pinch. Its gesture is chosen as it lands, but mustn't change
// the world yet, so a moon that it has caught goes on orbiting, and its stroke is kept here.
type Touch { landed_at: F64, splashes: List<Splash> = [], patches: List<Patch> = [] }

pub fn Session.is_pouring(self) -> Bool { @gesture is some(:pour) and @waiting is none }

fn Session.press(edit self, pixel: Vec2, touch: Touch?, settings: Settings) {
  claim if @gesture is some(:sweep) {
    @has_only_swept(old @world) and (touch is not none or @is_bare_under_broom())
  } else {
    @world.ring.only_gained(settings.ice, old @world.ring)
  }

  (@pointer, @pressed_at, @gesture, @poured_at, @waiting) = (pixel, pixel, none, none, touch)
  @gesture = @intent(settings)
  if @gesture is some(:carry(name)) and @world.moons.get(name) is some(moon) {
    @grip = @pixel_of(moon) - pixel
    @hold = Hold { place: @camera.place_at(pixel + @grip), drag: :resting(pixel) }
  }

  if @gesture is some(:follow(id)) and @label_under(pixel) is some(mark) {
    @grip = mark.dot_in_lane(@camera) - pixel
    if @waiting is none { @follow_gap(id) }
  }

  // Even a tap that's over before the next frame leaves a mark.
  if @gesture is some(:pour) { @pour(settings.ice, 0.15) }
  if @gesture is some(:sweep) {
    (@swept_at, @track) = (none, Track())
    @sweep()
  }
}

fn Session.hover(edit self, pixel: Vec2) {
  if @gesture is some(:carry(_)) { @hold = @hold_after_move(@pointer else pixel, pixel) }
  @pointer = pixel
  if @gesture is some(:follow(id)) and (pixel - @pressed_at).length() > tap_slack {
    @gesture = :carry_gap(id)
  }

  @pull(pixel)
  if @gesture is some(:sweep) { @sweep() }
}

// The finger is alone, so the world catches up with all that it has done since it landed.
fn Session.stop_waiting(edit self, ice: Ice) {
  claim @gesture == old @gesture and @is_held_over_planet() == old @is_held_over_planet()
  claim (old self).only_catches_up(@world.moons)
  claim match old @gesture {
    some(:pour) => @world.ring.only_gained(ice, old @world.ring)
    some(:sweep) => @has_only_swept(old @world)
    else => identical(@world.ring, old @world.ring)
  }

  touch = @waiting.take() else return
  if @gesture is some(:follow(id) | :carry_gap(id)) { @follow_gap(id) }
  if @gesture is some(:pour) {
    for splash in touch.splashes { Splash { ..splash, ice }.land(edit @world.ring, @world.time) }
  } else if @gesture is some(:sweep) {
    for patch in touch.patches { @track.sweep(edit @world.ring, patch) }
  } else if @pointer is some(pixel) {
    @pull(pixel)
  }
}

// Whatever is being carried comes to the pointer.
fn Session.pull(edit self, pixel: Vec2) {
  if @gesture is some(:carry_gap(id)) and @waiting is none { @carry_gap(id, pixel + @grip) }
  name = @carried() else return
  moon = @world.moons.get(name) else return
  @world.moons.put(moved_to(moon, @hold.place))
}

fn Session.release(edit self, ice: Ice) {
  claim changes_only_its_moon(old self, :release, self)

  @stop_waiting(ice)

  // Even a finger's quickest tap holds a moon for a moment.
  if @gesture is some(:carry(_)) { @keep_up_study() }
  match @gesture.take() {
    some(:carry(name)) if @is_held_over_planet() => @world.moons.remove(name)
    some(:place_moon) => if @new_moon() is some(moon) { @world.moons.put(moon) }
    else => {}
  }
}

// A press that turns into a drag was never meant to place a moon.
fn Session.drag(edit self, from: Vec2, to: Vec2) {
  if @gesture is not some(:place_moon | :no_room | :nothing | :pan) { return }
  @gesture = :pan
  @move_view(from, to, 1)
}
