import test_tabs { css, wait }
import ../viewer { account, cross_section, open_world, point }

with test_tabs

test "the figures on the page add up, and follow what is poured and lost" {
  set_time_limit(48m)
  tab = open_world()
  expect tab.texts(css(".accounts dt"))
    == ["In the ring", "+ Fell inward", "+ Drifted away", "= Grains poured"]
  first = account(tab)
  expect first.in_ring + first.fallen + first.escaped == first.poured > 4_000_000_000

  // Ice that's poured at the outer edge soon drifts over it.
  tab.click("Start with no ice")
  point(tab, 348.0, 0.5)
  tab.pointer_down()
  wait(2s)
  tab.pointer_up()
  second = account(tab)
  expect second.in_ring + second.escaped == second.poured < 100_000_000
  expect second.fallen == 0 and second.in_ring > second.escaped > 0

  // The top stratum is flat in the middle of the ring, and raised near its outer edge.
  outline = cross_section(tab)
  expect outline.contains(" 100.5,40.0 ") and not outline.contains(" 187.5,40.0 ")
}
