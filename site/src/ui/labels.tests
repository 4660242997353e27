import test_tabs { BrowserTab, css, wait }
import ./gap_card { expect_card_to_fit }
import ../viewer { account, brightness, card, click_pixel, listed_moons, look, open_world, run_for }

with test_tabs

// The middle of each gap's lane in the first sky, worked out by hand from Kepler's law.
const radii: List<(Text, F64)> = [
  ("Mimas 3:1", 207.5),
  ("Mimas 2:1", 272.5),
  ("Mimas 5:3", 307.5),
  ("Mimas 3:2", 329.5),
  ("Pan 5:3", 165.5),
  ("Pan 3:2", 177.5),
  ("Pan 4:3", 191.5),
  ("Pan 1:1", 232.5),
  ("Pan 3:4", 281.5),
  ("Pan 2:3", 304.5),
]

// Where the planet should be in a wide window, and how large and how flat the ring should be.
data Framing { x: F64, y: F64, scale: F64, squash: F64 }

fn Framing.radius_at(self, x: F64, y: F64) -> F64 {
  (right, down) = ((x - @x) / @scale, (y - @y) / @scale)
  (right * 0.98007 - down * 0.19867).hypot((down * 0.98007 + right * 0.19867) / @squash)
}

// The dot is four pixels from the end that the words run away from.
fn dot_of(tab: BrowserTab, label: Str) -> (F64, F64) {
  box = tab.bounding_box(css(".labels li", text: label))
  runs_left = tab.texts(css(".labels li.runs-left")).any(text => text == label)
  (box.x + (if runs_left { box.width - 4.0 } else { 4.0 }), box.y + box.height / 2.0)
}

// All ten labels have to be on their lanes, and the picture has to have its gap in the same place.
fn expect_labels_on_gaps(tab: BrowserTab, framing: Framing) {
  look(tab)
  expect tab.texts(css(".labels li")) == radii.map(((label, _)) => label)
  for (label, radius) in radii {
    (x, y) = dot_of(tab, label)
    expect framing.radius_at(x, y).is_near(radius, 0.8 / (framing.scale * framing.squash))
  }

  (x, y) = dot_of(tab, "Mimas 2:1")
  farther = 290.0 / 272.5
  (bank_x, bank_y) = (framing.x + (x - framing.x) * farther, framing.y + (y - framing.y) * farther)
  expect brightness(tab.color_at(css("canvas"), x, y)) < 50
  expect brightness(tab.color_at(css("canvas"), bank_x, bank_y)) > 100
}

test "labels stay on their gaps through a zoom, a pan, a view from above and a new window" {
  set_time_limit(48m)
  tab = open_world(has_touch_screen: true)
  tab.click("Pause")
  expect_labels_on_gaps(tab, Framing { x: 480.0, y: 300.0, scale: 0.9944, squash: 0.5 })

  // The fingers go from 100 pixels apart to 150, and their middle moves 25 to the right.
  canvas = css("canvas")
  tab.finger_down(canvas, 430.0, 300.0)
  tab.finger_down(canvas, 530.0, 300.0, finger: 2)
  tab.finger_move(canvas, 580.0, 300.0, finger: 2)
  tab.finger_up(finger: 2)
  tab.finger_up()
  expect_labels_on_gaps(tab, Framing { x: 505.0, y: 300.0, scale: 1.4916, squash: 0.5 })

  tab.finger_down(canvas, 505.0, 280.0)
  tab.finger_move(canvas, 405.0, 320.0)
  tab.finger_up()
  expect_labels_on_gaps(tab, Framing { x: 405.0, y: 340.0, scale: 1.4916, squash: 0.5 })

  // From above, the window's height has to hold 980 lanes, before the zoom.
  tab.click("View from above")
  wait(3s)
  expect_labels_on_gaps(tab, Framing { x: 433.82, y: 324.63, scale: 0.91837, squash: 1.0 })

  tab.resize(800, 490)
  expect_labels_on_gaps(tab, Framing { x: 362.29, y: 265.11, scale: 0.75, squash: 1.0 })
}

test "a dot is hollow while its gap is forming, and solid once the lane is clear" {
  set_time_limit(48m)
  tab = open_world()
  (hollow, solid) = (css(".labels li.forming"), css(".labels li:not(.forming)"))
  tab.click("Pause")
  tab.click("Remove Pan")
  tab.click("Add moon")
  wait(200ms)

  // Janus is new, and time stands still, so it hasn't moved any ice.
  expect tab.texts(hollow).has("Janus 2:1") and tab.texts(solid).has("Mimas 2:1")

  tab.click("Pause")
  wait(6s)
  expect tab.texts(solid).has("Janus 2:1") and tab.texts(solid).has("Mimas 2:1")

  // A gap that's moved to a full lane has to form again.
  tab.click("Pause")
  tab.type("Orbit of Mimas", "465")
  wait(200ms)
  expect tab.texts(hollow).has("Mimas 2:1") and tab.texts(solid).has("Janus 2:1")
}

test "no label is under the list of moons when the sky is full" {
  set_time_limit(48m)
  tab = open_world()
  viewer.fill_sky(tab)
  list = tab.bounding_box(css(".moons"))
  expect not tab.bounding_box(css(".labels li", text: "Rhea 2:1")).overlaps(list)
}

test "no panel or heading covers a label, in wide and narrow windows as the view zooms in" {
  set_time_limit(48m)
  tab = open_world(has_touch_screen: true)
  viewer.fill_sky(tab)
  expect tab.count(css(".labels li")) == 26
  for _ in 0..3 {
    for (width, height) in [(1280, 720), (360, 740), (740, 360), (960, 600)] {
      tab.resize(width, height)
      wait(200ms)
      labels = tab.bounding_boxes(css(".labels li"))
      expect labels.size >= 8
      for cover in tab.bounding_boxes(css(".panel, .title")) {
        expect not labels.any(label => label.overlaps(cover))
      }
    }

    tab.scroll_by(css("canvas"), 0.0, -100.0)
  }
}

test "G leaves one moon's labels and fills the followed one, and Escape brings the others back" {
  set_time_limit(48m)
  tab = open_world()
  (labels, followed) = (css(".labels li"), css(".labels [aria-current=true]"))
  tab.press("p")
  expect tab.count(followed) == 0
  for _ in 0..4 { tab.press("g") }
  wait(200ms)
  expect tab.texts(labels) == ["Mimas 3:1", "Mimas 2:1", "Mimas 5:3", "Mimas 3:2"]
  expect tab.texts(followed) == ["Mimas 3:1"]
  tab.press("escape")
  wait(200ms)
  expect tab.count(labels) == 10 and tab.count(followed) == 0
}

test "a click on a label follows its gap and pours nothing, and the card counts the laps" {
  set_time_limit(48m)
  tab = open_world()
  labels = css(".labels li")
  tab.press("p")
  (poured, (x, y)) = (account(tab).poured, dot_of(tab, "Mimas 2:1"))
  expect tab.has_text(css(".title p"), "Press a label to follow its gap.")
  click_pixel(tab, x + 40.0, y)
  expect card(tab) == "Mimas 2:1, 272, 432, 0, 0"
  expect tab.is_visible("Ice here makes 2 laps while Mimas makes 1.")
  expect tab.texts(labels) == ["Mimas 2:1", "Mimas 3:1", "Mimas 5:3", "Mimas 3:2"]
  expect account(tab).poured == poured and dot_of(tab, "Mimas 2:1") == (x, y)

  // These come to 26, 27 and 53 seconds.
  for (fast, normal, laps) in [(8s, 2s, "0, 0"), (0s, 1s, "1, 0"), (8s, 2s, "2, 1")] {
    run_for(tab, fast, normal: normal)
    expect card(tab) == "Mimas 2:1, 272, 432, {laps}"
  }

  tab.press("escape")
  expect card(tab) == "" and tab.count(labels) == 10
}

fn is_offered_at(tab: BrowserTab, label: Str, x: F64, y: F64) -> Bool {
  tab.point_at(css("canvas"), x, y)
  wait(100ms)
  tab.has_text(css(".title p"), "Press to follow {label},")
}

test "the hint offers a label just where it's drawn, and a hidden label is ice like any other" {
  set_time_limit(48m)
  tab = open_world()
  tab.press("p")
  viewer.fill_sky(tab)
  for label in ["Pan 3:2", "Janus 3:1", "Atlas 2:1", "Rhea 2:1", "Dione 1:2", "Mimas 2:1"] {
    box = tab.bounding_box(css(".labels li", text: label))
    (right, bottom) = (box.x + box.width, box.y + box.height)
    expect is_offered_at(tab, label, box.x, box.y) and is_offered_at(tab, label, right, bottom)
    for (x, y) in [
      (box.x - 5.0, box.y),
      (right + 5.0, box.y),
      (box.x, box.y - 4.0),
      (box.x, bottom + 4.0),
    ] {
      expect not is_offered_at(tab, label, x, y)
    }
  }

  (poured, (x, y)) = (account(tab).poured, dot_of(tab, "Mimas 2:1"))
  tab.press("l")
  click_pixel(tab, x, y)
  expect card(tab) == "" and account(tab).poured != poured
}

test "on a phone, a pinch on a label only zooms, and a shaky tap follows its gap" {
  set_time_limit(48m)
  tab = open_world(has_touch_screen: true)
  tab.press("p")
  tab.resize(390, 780)
  viewer.fill_sky(tab)
  (canvas, before, (x, y)) = (css("canvas"), listed_moons(tab), dot_of(tab, "Mimas 2:1"))
  tab.finger_down(canvas, x, y)
  wait(100ms)
  tab.finger_down(canvas, 290.0, 440.0, finger: 2)
  tab.finger_move(canvas, x, y - 30.0)
  tab.finger_move(canvas, 290.0, 500.0, finger: 2)
  tab.finger_up()
  tab.finger_up(finger: 2)
  expect card(tab) == "" and listed_moons(tab) == before and dot_of(tab, "Mimas 2:1") != (x, y)

  tab.press_in(canvas, "0")
  wait(200ms)
  expect dot_of(tab, "Mimas 2:1") == (x, y)
  tab.finger_down(canvas, x + 30.0, y)
  tab.finger_move(canvas, x + 32.0, y)
  tab.finger_up()
  expect card(tab) == "Mimas 2:1, 272, 432, 0, 0"
  expect_card_to_fit(tab, 390, 780)
  expect_card_to_fit(tab, 780, 360)
  tab.tap("Close")
  expect card(tab) == "" and listed_moons(tab) == before
}

test "the heading keeps its size whatever the hint says, so no label moves as it's pointed at" {
  set_time_limit(48m)
  tab = open_world()
  tab.press("p")
  tab.resize(780, 360)
  viewer.fill_sky(tab)
  (title, labels) = (tab.bounding_box(css(".title")), tab.bounding_boxes(css(".labels li")))
  (x, y) = dot_of(tab, "Janus 4:3")
  expect is_offered_at(tab, "Janus 4:3", x, y)
  wait(200ms)
  expect tab.bounding_box(css(".title")) == title
    and tab.bounding_boxes(css(".labels li")) == labels
}

test "dragging a label carries its gap as far as an orbit can, and never removes the moon" {
  set_time_limit(48m)
  tab = open_world()
  tab.press("p")
  (poured, (x, y)) = (account(tab).poured, dot_of(tab, "Mimas 2:1"))
  tab.point_at(css("canvas"), x, y)
  tab.pointer_down()
  viewer.point(tab, 250.5, 0.93)
  expect card(tab) == "Mimas 2:1, 250, 397, 0, 0"

  // Mimas is still at the angle 0.991.
  look(tab)
  expect brightness(viewer.color(tab, 397.0, 0.991)) > 130

  viewer.point(tab, 400.0, 0.93)
  expect card(tab) == "Mimas 2:1, 327, 520, 0, 0"
  viewer.point(tab, 0.0, 0.0)
  tab.pointer_up()
  expect card(tab) == "Mimas 2:1, 160, 254, 0, 0" and listed_moons(tab) == "Mimas 254 3, Pan 232 2"
  expect account(tab).poured == poured
}

test "a finger that rests on a label doesn't press the button that the card puts under it" {
  set_time_limit(48m)
  tab = open_world(has_touch_screen: true)
  canvas = css("canvas")
  tab.press("p")
  tab.resize(390, 780)
  tab.click("Fold the list")
  for _ in 0..2 { tab.scroll_by(canvas, 0.0, -200.0) }
  wait(200ms)

  // The view is slid until the label is in place, which may shift along its lane on the way.
  for _ in 0..2 {
    (x, y) = dot_of(tab, "Pan 1:1")
    tab.finger_down(canvas, 240.0, 410.0)
    tab.finger_move(canvas, 240.0 + 250.0 - x, 410.0 + 672.0 - y)
    tab.finger_up()
    wait(300ms)
  }

  expect dot_of(tab, "Pan 1:1") == (250.0, 672.0)

  tab.finger_down(canvas, 250.0, 672.0)
  wait(400ms)
  finger = test_tabs.BoundingBox { x: 250.0, y: 672.0, width: 1.0, height: 1.0 }
  expect tab.bounding_box("Next gap").overlaps(finger)
  tab.finger_up()
  expect card(tab) == "Pan 1:1, 232, 232, 0, 0"
}
