import test_tabs { BrowserTab, css, wait }
import ../viewer { card, fill_sky, follow, open_world, run_for }

with test_tabs

test "G and Next gap go through the gaps, with or without labels, and Close ends it" {
  set_time_limit(48m)
  tab = open_world()
  tab.press("p")
  for has_labels in [true, false] {
    titles = List.filled_by(11, _ => {
      if has_labels or tab.count(css(".study")) == 0 {
        tab.press("g")
      } else {
        tab.click("Next gap")
      }

      wait(100ms)
      tab.texts(css(".study h2")).join("")
    })

    expect titles.join(", ")
      == "Pan 5:3, Pan 3:2, Pan 4:3, Mimas 3:1, Pan 1:1, Mimas 2:1, Pan 3:4, Pan 2:3, Mimas 5:3, "
        + "Mimas 3:2, Pan 5:3"
    tab.click("Close")
    expect card(tab) == ""
    tab.press("l")
  }
}

test "the card says what its markers are, whether a gap is open and why, and which others push there" {
  set_time_limit(48m)
  tab = open_world()
  tab.press("p")
  legend = "Bright: ice here Grey: ice 8 lanes off"
  why = "Tugs at the same places add up, and scattered ones cancel."
  follow(tab, "Pan 1:1")
  expect tab.texts(css(".study p"))
    == ["Ice here makes 1 lap while Pan makes 1.", legend, why, "Open"]
  follow(tab, "Pan 3:4")
  expect tab.texts(css(".study p")) == [
    "Ice here makes 3 laps while Pan makes 4.",
    legend,
    why,
    "Also pushing here: Mimas 2:1",
    "This lane keeps time, but hasn't cleared.",
  ]
  expect tab.texts(css(".study dl div")).map(row => row.replace(" ", ""))
    == ["Lane'sradius281", "Pan'sorbit232", "Ice'slaps0", "Pan'slaps0"]
}

test "the laps outlast a new mass, an empty ring and a lost GPU, but not a new orbit" {
  set_time_limit(48m)
  tab = open_world()
  tab.press("p")
  follow(tab, "Mimas 3:2")
  run_for(tab, fast: 40s / 3)
  expect card(tab) == "Mimas 3:2, 329, 432, 1, 0"
  tab.type("Mass of Mimas", "5")
  tab.click("Start with no ice")
  expect card(tab) == "Mimas 3:2, 329, 432, 1, 0"

  // If the markers kept the page's time, Mimas would finish its lap meanwhile.
  tab.lose_gpu(missing_for: 5s)
  run_for(tab, fast: 5s)
  wait(3s)
  expect card(tab) == "Mimas 3:2, 329, 432, 1, 0"

  tab.type("Orbit of Mimas", "440")
  expect card(tab) == "Mimas 3:2, 335, 440, 0, 0"
  for orbit in ["470", "432"] {
    tab.type("Orbit of Mimas", orbit)
    expect card(tab) == ""
  }
}

test "the card goes with its own moon by the next frame, and doesn't come back with it" {
  set_time_limit(48m)
  tab = open_world()
  tab.press("p")
  follow(tab, "Pan 1:1")
  tab.click("Remove Mimas")
  expect card(tab) == "Pan 1:1, 232, 232, 0, 0"
  tab.click("Remove Pan")
  wait(100ms)
  expect tab.count(css(".study")) == 0
  tab.press("g")
  for _ in 0..3 { tab.click("Add moon") }
  expect card(tab) == "" and tab.texts(css(".moon b")) == ["Mimas", "Janus", "Pan"]
}

// All of the card can be read, and it leaves the other panels, the labels and the planet in view.
pub fn expect_card_to_fit(tab: BrowserTab, width: Int, height: Int) {
  tab.resize(width, height)
  wait(200ms)
  (boxes, labels) =
    (tab.bounding_boxes(css(".panel, .title")), tab.bounding_boxes(css(".labels li")))
  for k, box in boxes {
    expect box.x >= 0.0 and box.x + box.width <= F64(width)
    expect box.y >= 0.0 and box.y + box.height <= F64(height)
    expect not (boxes[..k] + labels).any(other => other.overlaps(box))
  }

  (facts, last) = (tab.bounding_box(css(".facts")), tab.bounding_box(css(".facts > :last-child")))
  expect last.y + last.height <= facts.y + facts.height + 0.5
  expect not tab.overflows_horizontally(css(".study, .facts"))
  middle = test_tabs.BoundingBox {
    x: F64(width) / 2.0,
    y: F64(height) / 2.0,
    width: 1.0,
    height: 1.0,
  }

  expect not tab.bounding_box(css(".study")).overlaps(middle)
}

test "the fullest card fits windows of every shape" {
  set_time_limit(48m)
  tab = open_world(has_touch_screen: each(true, false))
  tab.press("p")
  fill_sky(tab)

  // Each of these moons has its 5:3 and its 3:2 within 12 lanes of the followed gap.
  for name in tab.texts(css(".moon b")) { tab.type("Orbit of {name}", "232") }
  follow(tab, "Mimas 5:3")
  expect tab.texts(css(".neighbors")).join("").split(',').list().size == 11
  for (width, height) in [
    (320, 640), (390, 780), (568, 320), (667, 375), (780, 360), (760, 501), (761, 501), (761, 661),
    (881, 501), (881, 581), (921, 501), (921, 581), (960, 600), (761, 721), (1061, 581),
  ] {
    expect_card_to_fit(tab, width, height)
  }
}

test "one press of Escape closes the card, even while a tooltip is showing" {
  set_time_limit(48m)
  tab = open_world()
  for button in ["Next gap", "Pause"] {
    follow(tab, "Pan 5:3")
    tab.hover(button)
    wait(1s)
    expect tab.count(test_tabs.role(:tooltip)) == 1
    tab.press("escape")
    expect card(tab) == ""
  }
}
