import test_tabs { css, wait }
import ../viewer { brightness, brightness_across, click_at, color, look, open_world }

with test_tabs

test "an emptied ring casts no shadow, and takes the chosen ice while paused" {
  set_time_limit(48m)
  tab = open_world()
  tab.press("p")
  tab.click("Start with no ice")
  tab.click("Rose ice")
  expect tab.texts(css("[aria-pressed=true]")).size == 4
  click_at(tab, 300.0, 0.5)
  wait(3s)
  look(tab)
  poured = color(tab, 300.0, 0.5)
  expect poured.r > 200 and poured.r > poured.g + 30 and brightness_across(tab, 240.0, 0.5) < 40
  expect viewer.down_the_planet(tab).all(level => level > 120)
}

test "the ring is round from above, and the labels can be hidden" {
  set_time_limit(48m)
  tab = open_world()
  expect tab.count(css(".labels li")) == 10
  tab.click("Label the gaps")
  tab.click("View from above")
  wait(2s)
  look(tab)
  expect tab.count(css(".labels li")) == 0

  // The aqua band, at radius 338, is now 207 pixels from the middle in every direction.
  for (x, y) in [(273.0, 300.0), (687.0, 300.0), (480.0, 507.0)] {
    aqua = tab.color_at(css("canvas"), x, y)
    expect aqua.b > aqua.r + 30 and aqua.b > 100
  }
}

test "each key turns its own switch, and starting over brings back the first sky" {
  set_time_limit(48m)
  tab = open_world()
  for (key, label) in [
    ("1", "Frost ice"),
    ("2", "Amber ice"),
    ("3", "Rose ice"),
    ("4", "Aqua ice"),
    ("p", "Pause"),
    ("f", "Fast forward"),
    ("v", "View from above"),
  ] {
    expect tab.attribute(label, "aria-pressed") == "false"
    tab.press(key)
    expect tab.attribute(label, "aria-pressed") == "true"
  }

  for (key, label) in [("l", "Label the gaps"), ("c", "Let comets bring ice")] {
    expect tab.attribute(label, "aria-pressed") == "true"
    tab.press(key)
    expect tab.attribute(label, "aria-pressed") == "false"
  }

  tab.click("Remove Pan")
  wait(100ms)
  expect tab.texts(css(".moon b")) == ["Mimas"]
  tab.click("Start over")
  wait(100ms)
  expect tab.texts(css(".moon b")) == ["Mimas", "Pan"]
}

test "all twelve buttons are in the window on a phone, and wide enough to tap" {
  set_time_limit(48m)
  tab = open_world(has_touch_screen: true)
  for (width, height) in [(390, 780), (320, 640), (780, 360)] {
    tab.resize(width, height)
    buttons = tab.bounding_boxes(css(".tools button"))
    expect buttons.size == 12
    for box in buttons {
      expect box.x >= 0.0 and box.x + box.width <= F64(width) and box.width > 23.5
      expect box.y >= 0.0 and box.y + box.height <= F64(height)
    }
  }
}
