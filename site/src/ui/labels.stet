// The labels that name each gap's moon and ratio.
import ../play
import ./tint { tint }

pub view Labels() {
  <ul class="labels" aria-label="Gaps">
    for mark in play.marks key mark.label() {
      <li
        style.color="{tint(mark.gap.moon.name.color)}"
        class.runs-left={mark.runs_left}
        class.forming={not mark.is_open}
        aria-current={mark.is_followed}
        style.left="{mark.at.x}px"
        style.top="{mark.at.y}px"
      >
        <span>"{mark.gap.moon.name.title} " <b>{mark.gap.ratio.label()}</b></span>
      </li>
    }
  </ul>
}
