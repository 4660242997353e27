// The page: the world fills the window, with labels over it and controls in the corners.
import widgets/shortcuts
import widgets/tooltips
import ./broom { Track }
import ./layer { Layer }
import ./play
import ./ring { Ring }
import ./session { Session }
import ./ui/accounts { Accounts }
import ./ui/actions
import ./ui/finger_watch
import ./ui/gap_card { GapCard }
import ./ui/labels { Labels }
import ./ui/moon_list { MoonList }
import ./ui/stage { Stage }
import ./ui/toolbar { Toolbar }
import ./world { World }

// Ice only moves by the two paths that the claims follow, from the sky or the broom to the cells.
claim never uses Ring.step except [Session.advance, World.new]
claim never uses Layer.trade except [Ring.step]
claim never uses Track.sweep except [Session.obey, Session.advance]
claim never uses Layer.carry except [Track.clear]
claim never uses Layer.spill except [Track.clear]

view Page() {
  var keys = shortcuts.Listener()

  <main
    class="dark"
    on.pointerdown={finger_watch.notice_landing(event)}
    on.pointerup={finger_watch.notice_lift(event)}
    on.pointercancel={finger_watch.notice_lift(event)}
    on.keydown={if @keys.press(event, actions.commands) is some(action) { actions.perform(action) }}
    // A tooltip that's showing keeps Escape's keydown to itself.
    on.keyup={if event.key == "Escape" { actions.perform(:close) }}
  >
    <Stage/>
    if play.has_gpu == false {
      <p class="no-gpu" role="status">
        if play.has_drawn {
          "Waiting for the graphics to come back. Your ring is safe."
        } else {
          "This page needs WebGPU."
        }
      </p>
    } else {
      if play.shows_labels { <Labels/> }
      <div class="corners" class.following={play.card is not none}>
        <hgroup class="title">
          <h1>"Moons That Carve Rings"</h1>
          <p data-longest={longest_hint}><span>{hint()}</span></p>
        </hgroup>
        <Toolbar/>
        if play.card is some(card) { <GapCard card={card}/> }
        <Accounts/>
        <MoonList/>
      </div>
    }
    <tooltips.Tooltips/>
  </main>
}

const longest_hint = general_hint(has_broom: false, has_labels: true)

// A finger can't hover over a label to learn what it does, so this offers it too.
fn general_hint(has_broom: Bool, has_labels: Bool) -> Text {
  deed = if has_broom { "sweep" } else { "pour ice" }
  words = "Drag a moon, press on the ring to {deed}, or tap beside it to place another moon."
  if has_labels { "{words} Press a label to follow its gap." } else { words }
}

// A sentence or two about whatever the pointer is on.
fn hint() -> Text {
  match play.intent {
    :carry(name) =>
      "Drag {name.title} in or out, and its gaps follow. Drop it on the planet to remove it."
    :follow(id) => "Press to follow {id.label()}, and watch it keep time. Drag it to carry the gap."
    :carry_gap(id) => "Drag {id.label()} in or out, and {id.moon.title} changes its orbit to match."
    :place_moon => "Tap to place a moon here. It opens a gap wherever the ice keeps time with it."
    :no_room => "The sky is full. Drop a moon on the planet to make room for another."
    :pour =>
      "Press to pour ice. Inner lanes orbit faster, so a stroke across them winds into a spiral."
    :sweep =>
      "Press to sweep the ice aside. Collisions fill the track, unless a moon keeps it open."
    :pan | :nothing =>
      general_hint(play.settings.has_broom, play.shows_labels and not play.marks.is_empty())
  }
}
