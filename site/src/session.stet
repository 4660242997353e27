// One viewer's time with the world: where they're looking, and what their hand is doing.
import shading { Vec2 }
import ./broom { Patch, Track, is_within_brim }
import ./camera { Camera, Viewpoint, angle_of, polar }
import ./comet { Comet }
import ./controls { Command, Settings }
import ./grid { inner_radius, lane_count, outer_radius, planet_radius }
import ./markers
import ./marks { Mark, Pin }
import ./moons { Moon, Moons, Name, farthest_orbit, keeps_all, leaves_others, nearest_orbit }
import ./resonance { GapId }
import ./ring { Ice, Ring }
import ./splash { Splash, pour_spread }
import ./study { Study, next_gap }
import ./world { World }

// A moon is caught from this many pixels away.
const catching_distance: F32 = 26

// A press this many lanes outside either edge still reaches the ring, and so it pours or sweeps.
const pour_margin = 8

// How many times the ring's usual depth is poured in a second.
const pour_rate = 14.0

// The splashes of a stroke are at most this many lanes apart.
const splash_spacing = pour_spread / 2.0

// A press on a label or a moon is still a tap while it stays within this many pixels.
const tap_slack: F32 = 6

// A finger waits this many milliseconds for a second one.
pub const pinch_delay = 200.0

// What a press does. It's chosen by what is under the pointer, and lasts until the release.
// `no_room` is a press that would place a moon if the sky weren't full. `follow` is on a label, and
// turns into `carry_gap` if it's dragged.
pub type Gesture =
  | pour
  | sweep
  | carry(Name)
  | follow(GapId)
  | carry_gap(GapId)
  | place_moon
  | no_room
  | pan
  | nothing

// A finger that may be the first of a pinch. Its gesture is chosen as it lands, but mustn't change
// the world yet, so a moon that it has caught goes on orbiting, and its stroke is kept here.
type Touch { landed_at: F64, splashes: List<Splash> = [], patches: List<Patch> = [] }

// What the pointer has done with the moon that it holds. It's `resting` at a pixel until it strays
// farther than a tap may. After that, its latest move was either `onto_planet` or `elsewhere`.
type Drag = resting(Vec2) | onto_planet | elsewhere

// `place` is where the pointer has put the moon, in the ring's plane, which may be nearer than any
// orbit. It stays there if the view changes.
type Hold { place: Vec2 = Vec2.zero(), drag: Drag = :elsewhere }

// `poured_at` is where the last splash of the present stroke landed, in the ring's plane. If it's
// the broom's stroke, `swept_at` is its last patch, and `track` is all that it has swept. `grip`
// runs from the pointer to the moon or the dot that it carries, so that neither jumps when caught.
// `clock` keeps running while the world is paused. `study` is of the gap that's being followed, and
// `label_angle` is where its label stays. `labels` are those that the viewer can see.
pub type Session {
  pub readonly world: World,
  pub readonly camera: Camera,
  pub readonly pointer: Vec2? = none,
  pub readonly gesture: Gesture? = none,
  pub readonly clock: F64 = 0.0,
  pub readonly study: Study? = none,
  viewpoint: Viewpoint = Viewpoint {},
  poured_at: Vec2? = none,
  swept_at: Patch? = none,
  track: Track = Track(),
  pressed_at: Vec2 = Vec2.zero(),
  grip: Vec2 = Vec2.zero(),
  hold: Hold = Hold {},
  waiting: Touch? = none,
  labels: List<Mark> = [],
  label_angle: F32? = none,
}

pub fn Session.new(window: Vec2) -> Session {
  Session { world: World(), camera: Viewpoint {}.camera(window) }
}

pub fn Session.obey(edit self, command: Command, settings: Settings) {
  // A moon that's out of the sky stays out, unless the viewer adds one or starts over.
  claim command is :add_moon | :start_over
    or (command is :release and old @gesture is some(:place_moon))
    or every name: Name {
      if @world.moons.has(name) { (old @world.moons).has(name) }
    }

  claim (old self).may_lead_to(command, @world.moons)

  // Short of Start over, a moon goes only by its button, or by being let go after a drag onto the
  // planet.
  claim every name: Name {
    if (old @world.moons).has(name) and not @world.moons.has(name) {
      command is :start_over
        or command == :remove(name)
        or (command is :release
          and old @gesture == some(:carry(name))
          and old @hold.drag is :onto_planet)
    }
  }

  // A drag takes a move of over 6 pixels from the press, and nothing but a move takes it anywhere.
  claim if @gesture is some(:carry(_)) {
    match command {
      :press(pixel) | :touch(pixel, _) => identical(@hold.drag, Drag.resting(pixel))
      :hover(pixel) => (old self).may_drag_to(pixel, @hold.drag)
      else => identical(@hold, old @hold)
    }
  }

  // Pouring begins only with a press, and every gesture ends with the release.
  claim if @gesture is some(:pour) {
    command is :press(_) | :touch(_, _) or old @gesture is some(:pour)
  }

  claim if command is :release | :leave { @gesture is none }

  // The choice of the broom counts as a press begins, and not again until that has ended.
  claim if command is :press(_) | :touch(_, _) {
    if settings.has_broom { @gesture is not some(:pour) } else { @gesture is not some(:sweep) }
  } else {
    @gesture is not some(:sweep) or old @gesture is some(:sweep)
  }

  claim if old @gesture is some(:pour | :sweep) {
    command is :press(_) | :touch(_, _) | :release | :leave | :start_over
      or @gesture == old @gesture
  }

  // A pinch changes only the view. Its first finger waits, its second ends the gesture, and neither
  // they nor any move or lift that comes between or after them changes the world.
  claim if command is :touch(_, time) { identical(@waiting?.landed_at, some(time)) }
  claim if command is :touch(_, _) | :leave | :drag(_, _) | :zoom(_, _, _) {
    identical(@world, old @world)
  }

  spec must_wait = old @waiting is some(touch) and not touch.is_alone_after(command)
  claim if command is :hover(_) | :tick(_) | :release and (must_wait or old @gesture is none) {
    identical(@world, old @world)
  }

  // Nothing but a new press cuts a wait short, or begins another gesture.
  claim if command is not :press(_) | :touch(_, _) and @gesture is not none {
    old @gesture is not none
      and (not must_wait or identical(@waiting?.landed_at, old @waiting?.landed_at))
  }

  // A lone finger waits no longer than that, and the mouse and the keys don't wait at all.
  claim if old @waiting is some(touch) and touch.is_alone_after(command) { @waiting is none }
  claim if command is :press(_) { @waiting is none }
  claim if command is :tick(_) { @gesture == old @gesture }

  // Only starting again begins a new account, and only a press adds ice, of the chosen color.
  // The broom only moves ice.
  claim match command {
    :empty => every layer in @world.ring.layers { layer.poured == 0 }
    :start_over => true
    :press(_) if @gesture is some(:sweep) => @has_only_swept(old @world) and @is_bare_under_broom()
    :press(_) => @world.ring.only_gained(settings.ice, old @world.ring)
    :hover(_) | :tick(_) | :release if old @gesture is some(:sweep) => @has_only_swept(old @world)
    :hover(_) | :tick(_) | :release if old @gesture is some(:pour) =>
      @world.ring.only_gained(settings.ice, old @world.ring)
    else => identical(@world.ring, old @world.ring)
  }

  // Following changes nothing in the world, and nor does a press on a label that stays a tap.
  claim if command is :next_gap | :stop_following { identical(@world, old @world) }
  claim if command is :press(_) | :hover(_) | :tick(_) and @gesture is some(:follow(_)) {
    identical(@world, old @world)
  }

  claim if old @gesture is some(:follow(_))
      and command is :hover(pixel)
      and (pixel - old @pressed_at).length() <= 6 {
    @gesture == old @gesture
  }

  // Only G or a label begins to follow a gap, and a finger's press has to be alone first.
  claim @study is none
    or @study?.id() == old @study?.id()
    or command is :next_gap
    or (command is :press(_) and @gesture is some(:follow(id)) and @study?.id() == id)
    or (old @waiting is not none
      and not must_wait
      and old @gesture is some(:follow(id) | :carry_gap(id))
      and @study?.id() == id)

  // Following ends when it's closed, on starting over, or with its gap, and at no other time.
  claim if command is :stop_following | :start_over { @study is none }
  claim if @study is none and old @study is some(study) {
    command is :stop_following | :start_over or study.id().find(@world.moons) is none
  }

  // A moon that's let go was held until then.
  claim if command is :release and old @gesture is some(:carry(name)) {
    @has_kept_up(old @study, name)
  } else {
    @has_kept_up(old @study, @carried())
  }

  if command is :hover(_) | :release { @catch_up_stroke(settings.ice) }
  match command {
    :hover(pixel) => @hover(pixel)
    :press(pixel) => @press(pixel, none, settings)
    :touch(pixel, time) => @press(pixel, Touch { landed_at: time }, settings)
    :tick(time) => if @waiting is some(touch) and time - touch.landed_at > pinch_delay {
      @stop_waiting(settings.ice)
    }
    :release => @release(settings.ice)
    :leave => (@pointer, @gesture, @waiting) = (none, none, none)
    :add_moon => @world.moons.add_next()
    :set_orbit(name, orbit) => @world.moons.change(name, moon => Moon { ..moon, orbit })
    :set_mass(name, mass) => @world.moons.change(name, moon => Moon { ..moon, mass })
    :remove(name) => @world.moons.remove(name)
    :next_gap => if next_gap(@study?.id(), @world.moons) is some(id) { @follow_gap(id) }
    :stop_following => @study = none
    :empty => @world.ring = Ring()
    :start_over => (@world, @gesture, @waiting, @study) = (World(), none, none, none)
    :drag(from, to) => @drag(from, to)
    :zoom(from, to, factor) => @move_view(from, to, factor)
  }

  @keep_up_study()
}

spec fn Session.may_drag_to(self, pixel: Vec2, now: Drag) -> Bool {
  if @hold.drag is :resting(at) and (pixel - at).length() <= 6 { return identical(now, @hold.drag) }
  now is not :onto_planet or @are_on_planet(pixel, pixel + @grip)
}

// Nothing has been poured, no moon or color has changed, and no heap is deeper than a poured one.
spec fn Session.has_only_swept(self, earlier: World) -> Bool {
  @world.ring.only_moved(earlier.ring)
    and is_within_brim(@world.ring, earlier.ring)
    and identical(@world.moons, earlier.moons)
}

spec fn Session.is_bare_under_broom(self) -> Bool {
  place = @aim() else return true
  Patch { place, time: @world.time }.is_bare(@world.ring)
}

// A finger is no part of a pinch if it lifts, or if a fifth of a second passes without a second.
spec fn Touch.is_alone_after(self, command: Command) -> Bool {
  command is :release or (command is :tick(time) and time - @landed_at > 200.0)
}

// Each command does what it says to the moon that it's about, and changes no other.
spec fn Session.may_lead_to(self, command: Command, now: Moons) -> Bool {
  was = @world.moons
  match command {
    :remove(name) => not now.has(name) and leaves_others(was, now, name)
    :set_orbit(name, orbit) => identical(
      now.get(name),
      was.get(name).map(moon => Moon { ..moon, orbit }),
    ) and leaves_others(was, now, name)
    :set_mass(name, mass) => identical(
      now.get(name),
      was.get(name).map(moon => Moon { ..moon, mass }),
    ) and leaves_others(was, now, name)
    :add_moon => keeps_all(was, now)
    :hover(_) => match @gesture {
      some(:carry(name)) => only_moves(was, now, name)
      some(:follow(id) | :carry_gap(id)) => only_carries(was, now, id)
      else => identical(now, was)
    }
    :tick(_) => match @gesture {
      some(:carry(name)) if @waiting is not none => only_moves(was, now, name)
      some(:carry_gap(id)) if @waiting is not none => only_carries(was, now, id)
      else => identical(now, was)
    }
    :release => match @gesture {
      some(:carry(name)) if @is_held_over_planet() =>
        not now.has(name) and leaves_others(was, now, name)
      some(:carry(name)) if @waiting is not none => only_moves(was, now, name)
      some(:carry_gap(id)) if @waiting is not none => only_carries(was, now, id)
      some(:place_moon) => keeps_all(was, now)
      else => identical(now, was)
    }
    :start_over => true
    else => identical(now, was)
  }
}

spec fn only_moves(was: Moons, now: Moons, name: Name) -> Bool {
  now.get(name)?.mass == was.get(name)?.mass and leaves_others(was, now, name)
}

// Nothing changes but the orbit of the gap's moon, and the gap stays in the ring.
spec fn only_carries(was: Moons, now: Moons, id: GapId) -> Bool {
  only_moves(was, now, id.moon)
    and identical(now.get(id.moon)?.angle, was.get(id.moon)?.angle)
    and (id.find(now) is none) == (id.find(was) is none)
}

// The study is of a moon that's in the sky, at its present orbit. The markers have just lined up if
// the gap or the orbit is new or the moon is held, and otherwise they're undisturbed.
spec fn Session.has_kept_up(self, before: Study?, held: Name?) -> Bool {
  study = @study else return true
  moon = @world.moons.get(study.id().moon) else return false
  if before?.id() != study.id() or before?.start.moon.orbit != moon.orbit or moon.name == held {
    identical(study.start.moon, moon) and identical(study.start_time, @world.time)
  } else {
    identical(@study, before)
  }
}

pub fn Session.advance(edit self, seconds: F64, window: Vec2, settings: Settings) {
  // The moons that push during a frame are those that the viewer's commands have left in the sky.
  claim before Ring.step(_, _, sky, _) { sky.roster() == (old @world.moons).roster() }
  claim @world.moons.roster() == (old @world.moons).roster()

  // A change of view drags no moon.
  claim identical(@hold, old @hold)

  // The world goes forward once, at the chosen pace.
  claim World.advance.calls.size == 1
  claim before World.advance(_, passed, _) { identical(passed, seconds * settings.pace.speed) }

  // The account goes on, and no ice is added unless the viewer or a comet brings it.
  claim @world.ring.follows(old @world.ring)
  claim old @gesture is some(:pour)
    or Comet.debris called
    or @world.ring.has_no_new_ice(old @world.ring)
  claim if old @gesture is not some(:pour) and not settings.has_comets {
    @world.ring.has_no_new_ice(old @world.ring)
  }

  // A finger that's waiting goes on waiting, and neither pours nor holds a moon back.
  claim identical(@waiting?.landed_at, old @waiting?.landed_at) and @gesture == old @gesture
  claim if old @waiting is not none {
    Comet.debris called or @world.ring.has_no_new_ice(old @world.ring)
  }

  // The broom sweeps only while it's pressed, and then each frame ends with its patch bare.
  spec is_sweeping = old @gesture is some(:sweep) and old @waiting is none
  claim if is_sweeping { @is_bare_under_broom() } else { Track.sweep never called }

  claim before World.advance(_, _, held) {
    held is none or (old @gesture is some(:carry(_)) and old @waiting is none)
  }

  // Time neither begins nor ends a study, and doesn't disturb one unless its moon is held.
  claim @study?.id() == (old @study?.id())
    or (@study is none and old @study?.id().find(@world.moons) is none)
  claim @has_kept_up(old @study, @carried())

  @clock += seconds
  @viewpoint.tilt(settings.is_from_above, F32(seconds))
  @camera = @viewpoint.camera(window)
  @world.has_comets = settings.has_comets
  @world.advance(seconds * settings.pace.speed, held: @carried())
  @keep_up_study()
  if @gesture is some(:pour) { @pour(settings.ice, seconds * max(settings.pace.speed, 1.0)) }
  if @gesture is some(:sweep) { @sweep() }
}

// ## Following a gap

pub fn Session.notice_labels(edit self, shown: [Mark]) { @labels = shown }

pub fn Session.pin(self) -> Pin? {
  study = try @study
  marker = markers.bright(study, @world.time)
  Pin {
    id: study.id(),
    angle: @label_angle,
    meetings: marker.next_meetings().map(angle => marker.place(angle)),
  }
}

// The label stays where it is, though other moons' labels go and leave it more room.
fn Session.follow_gap(edit self, id: GapId) {
  fresh = Study.begin(id, @world.moons, @world.time) else return
  if @study?.id() != id { @study = fresh }
  @label_angle = @labels.first_where(mark => mark.gap.id() == id)?.angle
}

// This comes after each command, since a gap that's gone may be back before the next frame.
fn Session.keep_up_study(edit self) {
  @study = @study?.kept_up(@world.moons, @world.time, @carried())
}

// ## What's under the pointer

// The pointer's place in the ring's plane.
pub fn Session.aim(self) -> Vec2? { @place_at(try @pointer) }

fn Session.place_at(self, pixel: Vec2) -> Vec2 { @camera.unproject(@camera.from_window(pixel)) }

fn Session.pixel_over(self, place: Vec2) -> Vec2 { @camera.to_window(@camera.project(place)) }

// The gesture that is under way, or else the one that a press would begin.
pub fn Session.intent(self, settings: Settings) -> Gesture {
  if @gesture is some(gesture) { return gesture }
  pointer = @pointer else return :nothing
  if @moon_near(pointer) is some(name) { return :carry(name) }
  if @label_under(pointer) is some(mark) { return :follow(mark.gap.id()) }
  if @is_on_planet(pointer) { return :nothing }
  radius = @place_at(pointer).length()
  if inner_radius - pour_margin <= radius <= outer_radius + pour_margin {
    return if settings.has_broom { :sweep } else { :pour }
  }

  if radius > farthest_orbit + 10 { return :nothing }
  if @world.moons.free_name() is none { :no_room } else { :place_moon }
}

// A moon that's behind the planet can only be caught from beside it.
fn Session.moon_near(self, pointer: Vec2) -> Name? {
  in_sight = @world.moons.all.filter(moon => not @are_on_planet(pointer, @pixel_of(moon)))
  nearest = try in_sight.min_by(moon => (@pixel_of(moon) - pointer).length())
  reach = max(catching_distance, nearest.radius() * @camera.scale)
  if (@pixel_of(nearest) - pointer).length() <= reach { nearest.name } else { none }
}

fn Session.label_under(self, pointer: Vec2) -> Mark? {
  @labels.first_where(mark => mark.is_under(pointer))
}

fn Session.pixel_of(self, moon: Moon) -> Vec2 {
  @pixel_over(polar(F32(moon.orbit), F32(moon.angle)))
}

// The near sides of the orbits pass in front of the planet, and don't count.
fn Session.is_on_planet(self, pixel: Vec2) -> Bool {
  place = @place_at(pixel)
  is_in_front = place.y > 0 and place.length() >= planet_radius
  @camera.project(place).length() < planet_radius and not is_in_front
}

fn Session.are_on_planet(self, pointer: Vec2, moon: Vec2) -> Bool {
  @is_on_planet(pointer) and @is_on_planet(moon)
}

// The moon has been dragged onto the planet, and no change of view has taken it off again.
fn Session.is_held_over_planet(self) -> Bool {
  pointer = @pointer else return false
  @hold.drag is :onto_planet and @are_on_planet(pointer, @pixel_over(@hold.place))
}

fn Session.carried(self) -> Name? {
  if @gesture is some(:carry(name)) and @waiting is none { name } else { none }
}

pub fn Session.is_pouring(self) -> Bool { @gesture is some(:pour) and @waiting is none }

// The moon whose lanes are worth showing. It may be one that a tap would place.
pub fn Session.moon_of_interest(self, settings: Settings) -> Moon? {
  match @intent(settings) {
    :carry(name) => @world.moons.get(name)
    :place_moon => @new_moon()
    else => @world.moons.get(try settings.spotlight)
  }
}

fn Session.new_moon(self) -> Moon? {
  moved_to(Moon { name: try @world.moons.free_name(), orbit: farthest_orbit, mass: 3 }, try @aim())
}

fn moved_to(moon: Moon, aim: Vec2) -> Moon {
  orbit = aim.length().round().to_int_clamped(nearest_orbit, farthest_orbit)
  Moon { ..moon, orbit, angle: F64(angle_of(aim)).floor_mod(1.0) }
}

// ## Gestures

fn Session.hover(edit self, pixel: Vec2) {
  if @gesture is some(:carry(_)) { @hold = @hold_after_move(@pointer else pixel, pixel) }
  @pointer = pixel
  if @gesture is some(:follow(id)) and (pixel - @pressed_at).length() > tap_slack {
    @gesture = :carry_gap(id)
  }

  @pull(pixel)
  if @gesture is some(:sweep) { @sweep() }
}

// If the view has taken the moon out from under the pointer, the drag has to begin again, and a
// slip leaves the moon where it is.
fn Session.hold_after_move(self, from: Vec2, to: Vec2) -> Hold {
  is_adrift = (@pixel_over(@hold.place) - (from + @grip)).length() > tap_slack
  drag = if is_adrift and @hold.drag is not :resting(_) { Drag.resting(from) } else { @hold.drag }
  place = @place_at(to + @grip)
  if drag is :resting(at) and (to - at).length() <= tap_slack {
    return Hold { place: if is_adrift { @hold.place } else { place }, drag }
  }

  Hold { place, drag: if @are_on_planet(to, to + @grip) { :onto_planet } else { :elsewhere } }
}

// Whatever is being carried comes to the pointer.
fn Session.pull(edit self, pixel: Vec2) {
  if @gesture is some(:carry_gap(id)) and @waiting is none { @carry_gap(id, pixel + @grip) }
  name = @carried() else return
  moon = @world.moons.get(name) else return
  @world.moons.put(moved_to(moon, @hold.place))
}

// A drag does nothing once its gap is no longer followed, as after Escape.
fn Session.carry_gap(edit self, id: GapId, dot: Vec2) {
  claim only_carries(old @world.moons, @world.moons, id)

  if @study?.id() != id { return }
  gap = id.find(@world.moons) else return
  aim = @place_at(dot)
  lane = (aim.length() - inner_radius).to_int_clamped(0, lane_count - 1)
  @world.moons.put(gap.carried_to(lane).moon)
  @label_angle = angle_of(aim)
}

fn Session.press(edit self, pixel: Vec2, touch: Touch?, settings: Settings) {
  claim if @gesture is some(:sweep) {
    @has_only_swept(old @world) and (touch is not none or @is_bare_under_broom())
  } else {
    @world.ring.only_gained(settings.ice, old @world.ring)
  }

  (@pointer, @pressed_at, @gesture, @poured_at, @waiting) = (pixel, pixel, none, none, touch)
  @gesture = @intent(settings)
  if @gesture is some(:carry(name)) and @world.moons.get(name) is some(moon) {
    @grip = @pixel_of(moon) - pixel
    @hold = Hold { place: @place_at(pixel + @grip), drag: :resting(pixel) }
  }

  if @gesture is some(:follow(id)) and @label_under(pixel) is some(mark) {
    @grip = mark.dot_in_lane(@camera) - pixel
    if @waiting is none { @follow_gap(id) }
  }

  // Even a tap that's over before the next frame leaves a mark.
  if @gesture is some(:pour) { @pour(settings.ice, 0.15) }
  if @gesture is some(:sweep) {
    (@swept_at, @track) = (none, Track())
    @sweep()
  }
}

// The finger is alone, so the world catches up with all that it has done since it landed.
fn Session.stop_waiting(edit self, ice: Ice) {
  claim @gesture == old @gesture and @is_held_over_planet() == old @is_held_over_planet()
  claim match old @gesture {
    some(:carry(name)) if old @waiting is not none =>
      only_moves(old @world.moons, @world.moons, name)
    some(:carry_gap(id)) if old @waiting is not none =>
      only_carries(old @world.moons, @world.moons, id)
    else => identical(@world.moons, old @world.moons)
  }

  claim match old @gesture {
    some(:pour) => @world.ring.only_gained(ice, old @world.ring)
    some(:sweep) => @has_only_swept(old @world)
    else => identical(@world.ring, old @world.ring)
  }

  touch = @waiting.take() else return
  if @gesture is some(:follow(id) | :carry_gap(id)) { @follow_gap(id) }
  if @gesture is some(:pour) {
    for splash in touch.splashes { Splash { ..splash, ice }.land(edit @world.ring, @world.time) }
  } else if @gesture is some(:sweep) {
    for patch in touch.patches { @track.sweep(edit @world.ring, patch) }
  } else if @pointer is some(pixel) {
    @pull(pixel)
  }
}

fn Session.release(edit self, ice: Ice) {
  claim (old self).may_lead_to(:release, @world.moons)

  @stop_waiting(ice)

  // Even a finger's quickest tap holds a moon for a moment.
  if @gesture is some(:carry(_)) { @keep_up_study() }
  match @gesture.take() {
    some(:carry(name)) if @is_held_over_planet() => @world.moons.remove(name)
    some(:place_moon) => if @new_moon() is some(moon) { @world.moons.put(moon) }
    else => {}
  }
}

// A press that turns into a drag was never meant to place a moon.
fn Session.drag(edit self, from: Vec2, to: Vec2) {
  if @gesture is not some(:place_moon | :no_room | :nothing | :pan) { return }
  @gesture = :pan
  @move_view(from, to, 1)
}

fn Session.move_view(edit self, from: Vec2, to: Vec2, factor: F32) {
  @viewpoint.move(@camera.window, from, to, factor)
  @camera = @viewpoint.camera(@camera.window)
}

// Pouring waits for a frame, but the pointer may move again or let go before one comes.
fn Session.catch_up_stroke(edit self, ice: Ice) {
  if @gesture is not some(:pour) { return }
  from = @poured_at else return
  to = @aim() else return
  if F64((to - from).length()) >= splash_spacing { @pour(ice, 0.0) }
}

// A quick stroke is filled in with splashes, so that it leaves a line and not a row of dots.
fn Session.pour(edit self, ice: Ice, seconds: F64) {
  claim @world.ring.only_gained(ice, old @world.ring)

  to = @aim() else return
  from = @poured_at else to
  @poured_at = to
  count = (F64((to - from).length()) / splash_spacing + 1.0).to_int_clamped(1, 200)
  depth = if count == 1 { pour_rate * seconds } else { max(pour_rate * seconds / F64(count), 1.0) }
  for k in 1..=count {
    at = from.mix(to, F32(k) / F32(count))
    (radius, angle) = (F64(at.length()), F64(angle_of(at)))
    splash = Splash { ice, radius, angle, spread: pour_spread, depth }
    if edit @waiting is some(touch) {
      touch.splashes.push(splash)
    } else {
      splash.land(edit @world.ring, @world.time)
    }
  }
}

// The broom catches up with the pointer, and with the ice that has passed under it meanwhile.
fn Session.sweep(edit self) {
  claim @has_only_swept(old @world)
  claim identical(@waiting?.landed_at, old @waiting?.landed_at)
  claim if old @waiting is none {
    @is_bare_under_broom()
  } else {
    identical(@world, old @world) and Track.sweep never called
  }

  place = @aim() else return
  to = Patch { place, time: @world.time }
  for patch in (@swept_at else to).path_to(to) {
    if edit @waiting is some(touch) {
      touch.patches.push(patch)
    } else {
      @track.sweep(edit @world.ring, patch)
    }
  }

  @swept_at = to
}
