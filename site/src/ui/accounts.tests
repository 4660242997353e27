import test_tabs { BrowserTab, css, wait }
import ../viewer { open_world, point }

with test_tabs

fn figures(tab: BrowserTab) -> (Int, Int, Int, Int) {
  shown = tab.texts(css(".accounts dd")).map(text => text.replace(",", "").to_int() else never)
  (shown[0], shown[1], shown[2], shown[3])
}

test "the figures on the page add up, and follow what is poured and lost" {
  set_time_limit(48m)
  tab = open_world()
  expect tab.texts(css(".accounts dt"))
    == ["In the ring", "+ Fell inward", "+ Drifted away", "= Grains poured"]
  (in_ring, fallen, escaped, poured) = figures(tab)
  expect in_ring + fallen + escaped == poured > 4_000_000_000

  // Ice that's poured at the outer edge soon drifts over it.
  tab.click("Start with no ice")
  point(tab, 348.0, 0.5)
  tab.pointer_down()
  wait(2s)
  tab.pointer_up()
  (left, fallen_since, escaped_since, poured_since) = figures(tab)
  expect left + escaped_since == poured_since < 100_000_000
  expect fallen_since == 0 and left > escaped_since > 0

  // The top stratum is flat in the middle of the ring, and raised near its outer edge.
  outline = tab.attribute(css(".accounts polygon:first-child"), "points") else ""
  expect outline.contains(" 100.5,40.0 ") and not outline.contains(" 187.5,40.0 ")
}
