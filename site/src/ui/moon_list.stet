// A row of controls for each moon. They do all that dragging does, and work from the keyboard.
import icons { Icon }
import page
import ../controls { Settings }
import ../moons { Moon, Name, farthest_orbit, nearest_orbit }
import ../play
import ./slider { Slider }
import ./tint { tint }

// This is kept out of the view, which goes while the GPU is away.
var is_folded = false

pub view MoonList() {
  <section class="panel moons" class.folded={@is_folded} aria-label="Moons">
    if not @is_folded { <Rows/> }

    // This comes last, so that its buttons stay under the pointer as the list grows upward.
    <div class="foot">
      if not @is_folded {
        <button
          class="ghost small add"
          disabled={play.moon_list.size == Name.all.size}
          on.click={play.send(:add_moon)}
        >
          <Icon name={icons.plus}/>"Add moon"
        </button>
        if play.moon_list.is_empty() {
          <span class="lonely">"Nothing holds the gaps open."</span>
        } else {
          <span>"Orbit"</span>
          <span>"Mass"</span>
        }
      }
      <FoldButton/>
    </div>
  </section>
}

// It's the same button whether the list is open or folded, so it keeps the focus.
view FoldButton() {
  live count = if play.moon_list.is_empty() {
    "No moons"
  } else {
    play.moon_list.size.with_noun("moon")
  }

  <button
    class="ghost small fold"
    class.icon={not @is_folded}
    aria-label={if @is_folded { @count } else { "Fold the list" }}
    aria-expanded={not @is_folded}
    on.click={
      spotlight(none)
      @is_folded = not @is_folded
    }
  >
    if @is_folded {
      {@count}
      <Icon name={icons.chevron_up}/>
    } else {
      <Icon name={icons.chevron_down}/>
    }
  </button>
}

// The rows scroll in a small window. A phone has no scroll bar, so a line says what's out of sight.
view Rows() {
  var above = 0
  var below = 0

  task count_rows_out_of_sight {
    await page.watch_rect(".moons .rows > div", all => (@above, @below) = rows_out_of_sight(all))
  }

  <div class="rows">
    <div>
      for moon in play.moon_list { <Row moon={moon}/> }
    </div>
  </div>
  if @above + @below > 0 {
    <p class="more">
      if @above > 0 {
        <span><Icon name={icons.arrow_up}/>"{@above} more above"</span>
      }
      if @below > 0 {
        <span><Icon name={icons.arrow_down}/>"{@below} more below"</span>
      }
    </p>
  }
}

// How many rows are cut off at the top and at the bottom. `all` is the box around every row.
fn rows_out_of_sight(all: page.Rect?) -> (Int, Int) {
  (some(rows), some(shown)) = (all, page.rect(".moons .rows")) else return (0, 0)
  count = play.moon_list.size
  height = rows.height / F64(count)
  tops = List.filled_by(count, k => rows.y + F64(k) * height)
  (
    tops.count(top => top < shown.y - 2.0),
    tops.count(top => top + height > shown.y + shown.height + 2.0),
  )
}

view Row(moon: Moon) {
  <div
    class="moon"
    style.color="{tint(moon.name.color)}"
    on.pointerenter={spotlight(moon.name)}
    on.pointerleave={spotlight(none)}
    on.focusin={spotlight(moon.name)}
    on.focusout={spotlight(none)}
  >
    <b>{moon.name.title}</b>
    <Slider
      label="Orbit of {moon.name.title}"
      lowest={nearest_orbit}
      highest={farthest_orbit}
      setting={moon.orbit}
      on.set={play.send(:set_orbit(moon.name, value))}
    />
    <Slider
      label="Mass of {moon.name.title}"
      lowest={1}
      highest={5}
      setting={moon.mass}
      on.set={play.send(:set_mass(moon.name, value))}
    />
    <button
      class="ghost icon small"
      aria-label="Remove {moon.name.title}"
      on.click={
        spotlight(none)
        play.send(:remove(moon.name))
      }
    >
      <Icon name={icons.x}/>
    </button>
  </div>
}

fn spotlight(name: Name?) { play.choose(Settings { ..play.settings, spotlight: name }) }
