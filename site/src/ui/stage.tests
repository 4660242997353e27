import test_tabs { BrowserTab, css, wait }
import ../viewer { color, look, open_world }

with test_tabs

fn press_times(tab: BrowserTab, key: Str, times: Int) {
  for _ in 0..times { tab.press(key) }
}

fn poured(tab: BrowserTab) -> List<Text> {
  wait(400ms)
  tab.texts(css(".accounts .total dd"))
}

// The world is paused, and the keys' pointer is at (480, 300), on the planet.
fn open_by_keys() -> BrowserTab {
  tab = open_world()
  tab.press("p")
  tab.press("tab")
  expect tab.is_focused(css("canvas"))
  tab
}

test "ice can be poured with only a keyboard, for as long as the space bar is held" {
  set_time_limit(48m)
  tab = open_by_keys()
  before = poured(tab)

  // This comes to (240, 350), in the amber band.
  press_times(tab, "left", 24)
  press_times(tab, "down", 5)
  expect poured(tab) == before
  tab.key_down("space")
  wait(300ms)
  tab.key_up("space")
  after = poured(tab)
  expect after != before and poured(tab) == after

  look(tab)
  patch = color(tab, 246.0, 0.5)
  expect patch.b > patch.r + 20
}
