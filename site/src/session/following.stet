// Following a gap, and carrying it by its label.
part of session

pub fn Session.notice_labels(edit self, shown: [Mark]) { @labels = shown }

pub fn Session.pin(self) -> Pin? {
  study = try @study
  marker = markers.bright(study, @world.time)
  Pin {
    id: study.id(),
    angle: @label_angle,
    meetings: marker.next_meetings().map(angle => marker.place(angle)),
  }
}

// The label stays where it is, though other moons' labels go and leave it more room.
fn Session.follow_gap(edit self, id: GapId) {
  claim identical(@study, old @study) or (old @study?.id() != id and @has_just_begun(id))

  fresh = Study.begin(id, @world.moons, @world.time) else return
  if @study?.id() != id { @study = fresh }
  @label_angle = @labels.first_where(mark => mark.gap.id() == id)?.angle
}

fn Session.label_grip(self) -> (GapId, Grip)? {
  if @press is some(Press { deed: :label(id, grip), .. }) { (id, grip) } else { none }
}

fn Session.follow_pressed_label(edit self) {
  if @label_grip() is some((id, _)) and not @is_waiting() { @follow_gap(id) }
}

// This comes after each command, since a gap that's gone may be back before the next frame.
fn Session.keep_up_study(edit self) {
  claim @has_kept_up(old @study, @carried())
  claim if (old @study)?.id().find(@world.moons) is none {
    @study is none
  } else {
    @study?.id() == old @study?.id()
  }

  @study = @study?.kept_up(@world.moons, @world.time, @carried())
}

// A drag does nothing once its gap is no longer followed, as after Escape.
fn Session.carry_gap(edit self, id: GapId, dot: Vec2) {
  claim only_carries(old @world.moons, @world.moons, id)

  if @study?.id() != id { return }
  gap = id.find(@world.moons) else return
  aim = @camera.place_at(dot)
  lane = (aim.length() - inner_radius).to_int_clamped(0, lane_count - 1)
  @world.moons.put(gap.carried_to(lane).moon)
  @label_angle = angle_of(aim)
}

// The gap is in the sky, and its markers have lined up at this very time. Only its moon's orbit may
// have changed since.
spec fn Session.has_just_begun(self, id: GapId) -> Bool {
  (some(study), some(moon)) = (@study, @world.moons.get(id.moon)) else return false
  study.id() == id
    and id.find(@world.moons) is not none
    and identical(study.start_time, @world.time)
    and moon.mass == study.start.moon.mass
    and identical(moon.angle, study.start.moon.angle)
}
