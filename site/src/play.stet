// The page's state, and the loop that runs the world. The world is large and changes on every
// frame, so it stays inside that loop, and handlers leave commands for it.
import browser
import gpu
import graphics
import page
import shading { Vec2, vec2 }
import ./card { Card }
import ./controls { Command, Settings }
import ./draw/scene
import ./marks { Cover, Mark, lay_out }
import ./moons { Moon }
import ./profile { Stratum }
import ./ring { Ledger, Ring }
import ./session { Gesture, Session }

// The figures and the cross-section are redrawn this often, in milliseconds.
const count_interval = 200.0

pub var has_gpu: Bool? = none
pub var has_drawn = false
pub var settings = Settings {}
pub var marks: List<Mark> = []
pub var card: Card? = none
pub var intent: Gesture = :nothing
pub var ledger: Ledger = Ledger.empty()
pub var strata: List<Stratum> = []

// The angles are left out, so that this only changes when the viewer changes a moon.
pub var moon_list: List<Moon> = []

pub live shows_labels = @settings.has_labels and @has_gpu == true

var commands: List<Command> = []

pub fn choose(chosen: Settings) { @settings = chosen }

// With no GPU there's no picture to point at. All else is kept, so that a press can still end.
pub fn send(command: Command) {
  if @has_gpu == true or command is not :press(_) | :touch(_, _) | :hover(_) {
    @commands.push(command)
  }
}

// A browser may take its GPU away, as after a long sleep, and then have none for a while.
task find_gpu {
  loop {
    @has_gpu = await gpu.start()
    if @has_gpu == true {
      await gpu.lost()
      @has_gpu = none
    }

    await sleep(2s)
  }
}

pub fn run(canvas: HTMLCanvasElement) {
  // Each frame's picture is of the session that its labels and its list of moons came from.
  claim before scene.draw(_, drawn, _) {
    last publish(published) returned _ and identical(published, drawn)
  }

  var session = Session(size_of(canvas))
  var last_frame = await Window.next_frame(), next_count = 0.0
  loop {
    now = await Window.next_frame()

    // A hidden tab gets no frames, so the gap is limited.
    seconds = min(now - last_frame, 100.0) / 1000.0
    last_frame = now
    session.notice_labels(if @shows_labels { @marks } else { [] })
    for command in replace(edit @commands, []) { session.obey(command, @settings) }
    session.obey(:tick(now), @settings)

    // While the GPU is away the world stands still, but the controls still show what they've done.
    if @has_gpu == false { continue }
    if @has_gpu == true { session.advance(seconds, size_of(canvas), @settings) }
    publish(session)
    if now >= next_count {
      count_ice(session.world.ring)
      next_count = now + count_interval
    }

    if @has_gpu == true {
      graphics.resize_to_display(canvas)
      scene.draw(canvas, session, @settings)
      @has_drawn = true
    }
  }
}

// Copies what the views show out of the loop.
fn publish(session: Session) {
  // The labels are for the sky, the ring and the camera that this frame is drawn with.
  claim before lay_out(moons, ring, camera, _, pin) {
    identical(moons, session.world.moons)
      and identical(ring, session.world.ring)
      and identical(camera, session.camera)
      and pin?.id == session.study?.id()
  }

  claim last lay_out returned laid_out and identical(@marks, laid_out)

  // The card is for that same world, and so it names a moon that's in its sky.
  claim if @card is some(shown) {
    shown.gap.id() == session.study?.id()
      and shown.laps.keeps(shown.gap.ratio)
      and (any moon in session.world.moons.all { identical(shown.gap.moon, moon) })
  }

  claim @moon_list.map(moon => (moon.name, moon.orbit, moon.mass)) == session.world.moons.roster()

  @marks =
    lay_out(session.world.moons, session.world.ring, session.camera, covers(), pin: session.pin())
  @card = if session.study is some(study) { Card.of(study, session.world) } else { none }
  @intent = session.intent(@settings)
  @moon_list = session.world.moons.all.map(moon => Moon { ..moon, angle: 0.0 })
}

fn count_ice(ring: Ring) {
  claim @ledger == ring.ledger()

  @ledger = ring.ledger()
  @strata = profile.strata(ring)
}

// The heading and the panels lie over the labels.
fn covers() -> List<Cover> {
  [".title", ".tools", ".accounts", ".moons", ".study"].filter_map(selector => {
    box = try page.rect(selector)
    size = vec2(F32(box.width), F32(box.height))
    Cover { middle: vec2(F32(box.x), F32(box.y)) + size / 2, size }
  })
}

fn size_of(canvas: HTMLCanvasElement) -> Vec2 {
  vec2(F32(max(canvas.client_width, 1)), F32(max(canvas.client_height, 1)))
}
