// A row of controls for each moon. They do all that dragging does, and work from the keyboard.
import icons { Icon }
import ../controls { Settings }
import ../moons { Moon, Name, farthest_orbit, nearest_orbit }
import ../play
import ./tint { tint }

// This is kept out of the view, which goes while the GPU is away.
var is_folded = false

pub view MoonList() {
  <section class="panel moons" class.folded={@is_folded} aria-label="Moons">
    if not @is_folded {
      <div class="rows">
        for moon in play.moon_list { <Row moon={moon}/> }
      </div>
    }

    // This comes last, so that its buttons stay under the pointer as the list grows upward.
    <div class="foot">
      if not @is_folded {
        <button
          class="ghost small add"
          disabled={play.moon_list.size == Name.all.size}
          on.click={play.send(:add_moon)}
        >
          <Icon name={icons.plus}/>"Add moon"
        </button>
        if play.moon_list.is_empty() {
          <span class="lonely">"Nothing holds the gaps open."</span>
        } else {
          <span>"Orbit"</span>
          <span>"Mass"</span>
        }
      }
      <FoldButton/>
    </div>
  </section>
}

// It's the same button whether the list is open or folded, so it keeps the focus.
view FoldButton() {
  live count = if play.moon_list.is_empty() {
    "No moons"
  } else {
    play.moon_list.size.with_noun("moon")
  }

  <button
    class="ghost small"
    class.icon={not @is_folded}
    aria-label={if @is_folded { @count } else { "Fold the list" }}
    aria-expanded={not @is_folded}
    on.click={
      spotlight(none)
      @is_folded = not @is_folded
    }
  >
    if @is_folded {
      {@count}
      <Icon name={icons.chevron_up}/>
    } else {
      <Icon name={icons.chevron_down}/>
    }
  </button>
}

view Row(moon: Moon) {
  <div
    class="moon"
    style.color="{tint(moon.name.color)}"
    on.pointerenter={spotlight(moon.name)}
    on.pointerleave={spotlight(none)}
    on.focusin={spotlight(moon.name)}
    on.focusout={spotlight(none)}
  >
    <b>{moon.name.title}</b>
    <input
      type="range"
      aria-label="Orbit of {moon.name.title}"
      min={nearest_orbit}
      max={farthest_orbit}
      value={moon.orbit}
      on.input={play.send(:set_orbit(moon.name, value))}
    />
    <input
      type="range"
      aria-label="Mass of {moon.name.title}"
      min="1"
      max="5"
      value={moon.mass}
      on.input={play.send(:set_mass(moon.name, value))}
    />
    <button
      class="ghost icon small"
      aria-label="Remove {moon.name.title}"
      on.click={
        spotlight(none)
        play.send(:remove(moon.name))
      }
    >
      <Icon name={icons.x}/>
    </button>
  </div>
}

fn spotlight(name: Name?) { play.choose(Settings { ..play.settings, spotlight: name }) }
