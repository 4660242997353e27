// One viewer's time with the world: where they're looking, and what their hand is doing.
// It changes only by commands and frames, and session/rules.stet has what's proved of those.
import shading { Vec2 }
import ./broom { Patch, Track, is_only_heaped }
import ./camera { Camera, Viewpoint, angle_of, polar }
import ./comet { Comet }
import ./controls { Command, Settings }
import ./grid { inner_radius, lane_count, outer_radius }
import ./markers
import ./marks { Mark, Pin }
import ./moons { Moon, Moons, Name, farthest_orbit, keeps_all, leaves_others, nearest_orbit }
import ./resonance { GapId }
import ./ring { Ice, Ring }
import ./splash { Splash, patch_spread }
import ./study { Study, next_gap }
import ./world { World }

part session/pointing, session/press, session/strokes, session/carrying, session/following
part session/rules

// `pointer` is in the window, and `press` is there from a press until it's let go or called off.
// `clock` keeps running while the world is paused. `study` is of the gap that's being followed, and
// `label_angle` is where its label stays. `labels` are those that the viewer can see.
pub type Session {
  pub readonly world: World,
  pub readonly camera: Camera,
  pub readonly pointer: Vec2? = none,
  pub readonly clock: F64 = 0.0,
  pub readonly study: Study? = none,
  viewpoint: Viewpoint = Viewpoint {},
  press: Press? = none,
  labels: List<Mark> = [],
  label_angle: F32? = none,
}

pub fn Session.new(window: Vec2) -> Session {
  Session { world: World(), camera: Viewpoint {}.camera(window) }
}

pub fn Session.obey(edit self, command: Command, settings: Settings) {
  claim keeps_the_account(old self, command, settings.ice, self)
  claim sweeps_cleanly(old self, command, self)
  claim removes_only_on_purpose(old self, command, self) by { cases command }
  claim changes_only_its_moon(old self, command, self)
  claim keeps_to_one_gesture(old self, command, settings, self)
  claim waits_for_a_pinch(old self, command, self)
  claim follows_only_as_asked(old self, command, self) by { cases command }
  claim keeps_up_the_markers(old self, command, self) by { cases command }

  match command {
    :hover(pixel) => @move_pointer(pixel, settings.ice)
    :press(pixel) => @begin_press(pixel, none, settings)
    :touch(pixel, time) => @begin_press(pixel, time, settings)
    :tick(time) => if @waiting_since() is some(landing) and time - landing > pinch_delay {
      @stop_waiting(settings.ice)
    }
    :release => @release(settings.ice)
    :call_off => (@pointer, @press) = (none, none)
    :add_moon => @world.moons.add_next()
    :set_orbit(name, orbit) => @world.moons.change(name, moon => Moon { ..moon, orbit })
    :set_mass(name, mass) => @world.moons.change(name, moon => Moon { ..moon, mass })
    :remove(name) => @world.moons.remove(name)
    :next_gap => if next_gap(@study?.id(), @world.moons) is some(id) { @follow_gap(id) }
    :stop_following => @study = none
    :empty => @world.ring = Ring()
    :start_over => (@world, @press, @study) = (World(), none, none)
    :drag(from, to) => @drag(from, to)
    :zoom(from, to, factor) => @move_view(from, to, factor)
  }

  @keep_up_study()
}

pub fn Session.advance(edit self, seconds: F64, window: Vec2, settings: Settings) {
  claim frame_keeps_the_account(old self, settings, self)
  claim frame_sweeps_cleanly(old self, self)
  claim frame_removes_no_moon(old self, self)
  claim before Ring.step(_, _, sky, _) { frame_may_push_by(old self, sky) }
  claim frame_keeps_to_one_gesture(old self, self)
  claim frame_waits_for_a_pinch(old self, self)
  claim before World.advance(_, _, held) { frame_may_hold(old self, held) }
  claim frame_follows_only_as_asked(old self, self)
  claim frame_keeps_up_the_markers(old self, self)

  // The world goes forward once, at the chosen pace.
  claim World.advance.calls.size == 1
  claim before World.advance(_, passed, _) { identical(passed, seconds * settings.pace.speed) }

  @clock += seconds
  @viewpoint.tilt(settings.is_from_above, F32(seconds))
  @camera = @viewpoint.camera(window)
  @world.has_comets = settings.has_comets
  @world.advance(seconds * settings.pace.speed, held: @carried())
  @keep_up_study()
  @extend_stroke(settings.ice, seconds * max(settings.pace.speed, 1.0))
}

fn Session.move_view(edit self, from: Vec2, to: Vec2, factor: F32) {
  @viewpoint.move(@camera.window, from, to, factor)
  @camera = @viewpoint.camera(@camera.window)
}
