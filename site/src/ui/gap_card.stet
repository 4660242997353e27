// The panel that explains the gap that's followed.
import ../card { Card }
import ../grid { inner_radius }
import ../markers { lanes_apart }
import ./actions { Action, perform }
import ./tint { tint }

pub view GapCard(card: Card) {
  (moon, ratio) = (card.gap.moon, card.gap.ratio)
  name = moon.name.title

  <section class="panel study" aria-label="Followed gap">
    <h2 style.color="{tint(moon.name.color)}" aria-live="polite">
      "{name} " <b>{ratio.label()}</b>
    </h2>
    <div class="facts">
      <p class="meaning">
        "Ice here makes {Int(ratio.ice_laps).with_noun("lap")} while {name} makes {ratio.moon_laps}."
      </p>
      <dl>
        <div><dt>"Lane's radius"</dt><dd>{inner_radius + card.gap.lane}</dd></div>
        <div><dt>"{name}'s orbit"</dt><dd>{moon.orbit}</dd></div>
        <div><dt>"Ice's laps"</dt><dd>{Int(card.laps.ice).with_commas()}</dd></div>
        <div><dt>"{name}'s laps"</dt><dd>{Int(card.laps.moon).with_commas()}</dd></div>
      </dl>
      <p class="key">
        <span class="bright">"Bright: ice here"</span> " "
        <span class="grey">"Grey: ice {lanes_apart} lanes off"</span>
      </p>
      <p class="why">
        "Tugs at the " <span class="bright">"same places"</span> " add up, and "
        <span class="grey">"scattered ones"</span> " cancel."
      </p>
      if not card.neighbors.is_empty() {
        <p class="neighbors">
          "Also pushing here: {card.neighbors.map(gap => gap.id().label()).join(", ")}"
        </p>
      }
    </div>
    <p class="state" class.forming={not card.is_open} style.color="{tint(moon.name.color)}">
      <span>
        if card.is_open { "Open" } else { "This lane keeps time, but hasn't cleared." }
      </span>
    </p>
    <div class="buttons">
      <CardButton action={:next_gap}/>
      <CardButton action={:close}/>
    </div>
  </section>
}

view CardButton(action: Action) {
  command = actions.command(action)

  <button
    class="small"
    data-tip={command.label}
    data-tip-keys={command.keys}
    on.click={perform(action)}
  >
    {command.label}
  </button>
}
