import test_tabs { css, open_blank_tab, wait }
import ./viewer { brightness, color, look, open_world }

with test_tabs

test "the ring has bands of color, and a dark gap at a moon's 2:1 lane" {
  set_time_limit(3m)
  tab = open_world()
  (rose, amber, aqua) = (color(tab, 184.0, 0.5), color(tab, 243.0, 0.5), color(tab, 338.0, 0.5))
  expect rose.r > rose.b > rose.g and rose.r > 120
  expect amber.r > amber.g > amber.b and amber.r > 120
  expect aqua.b > aqua.r + 30 and aqua.b > 120
  expect brightness(color(tab, 272.5, 0.5)) < 50 and brightness(color(tab, 380.0, 0.5)) < 40
  expect tab.browser_messages().is_empty()
}

test "a browser with no GPU is told why there's no picture" {
  tab = open_blank_tab()
  tab.visit("/")
  wait(100ms)
  expect tab.is_visible("This page needs WebGPU.")
}
