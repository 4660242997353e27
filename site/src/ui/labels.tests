import test_tabs { BrowserTab, css, wait }
import ../viewer { brightness, look, open_world }

with test_tabs

// The middle of each gap's lane in the first sky, worked out by hand from Kepler's law.
const radii: List<(Text, F64)> = [
  ("Mimas 3:1", 207.5),
  ("Mimas 2:1", 272.5),
  ("Mimas 5:3", 307.5),
  ("Mimas 3:2", 329.5),
  ("Pan 5:3", 165.5),
  ("Pan 3:2", 177.5),
  ("Pan 4:3", 191.5),
  ("Pan 1:1", 232.5),
  ("Pan 3:4", 281.5),
  ("Pan 2:3", 304.5),
]

// Where the planet should be in a wide window, and how large and how flat the ring should be.
data Framing { x: F64, y: F64, scale: F64, squash: F64 }

fn Framing.radius_at(self, x: F64, y: F64) -> F64 {
  (right, down) = ((x - @x) / @scale, (y - @y) / @scale)
  (right * 0.98007 - down * 0.19867).hypot((down * 0.98007 + right * 0.19867) / @squash)
}

// The dot is four pixels from the end that the words run away from.
fn dot_of(tab: BrowserTab, label: Str) -> (F64, F64) {
  box = tab.bounding_box(css(".labels li", text: label))
  runs_left = tab.texts(css(".labels li.runs-left")).any(text => text == label)
  (box.x + (if runs_left { box.width - 4.0 } else { 4.0 }), box.y + box.height / 2.0)
}

// All ten labels have to be on their lanes, and the picture has to have its gap in the same place.
fn expect_labels_on_gaps(tab: BrowserTab, framing: Framing) {
  look(tab)
  expect tab.texts(css(".labels li")) == radii.map(((label, _)) => label)
  for (label, radius) in radii {
    (x, y) = dot_of(tab, label)
    expect framing.radius_at(x, y).is_near(radius, 0.8 / (framing.scale * framing.squash))
  }

  (x, y) = dot_of(tab, "Mimas 2:1")
  farther = 290.0 / 272.5
  (bank_x, bank_y) = (framing.x + (x - framing.x) * farther, framing.y + (y - framing.y) * farther)
  expect brightness(tab.color_at(css("canvas"), x, y)) < 50
  expect brightness(tab.color_at(css("canvas"), bank_x, bank_y)) > 100
}

test "labels stay on their gaps through a zoom, a pan, a view from above and a new window" {
  set_time_limit(48m)
  tab = open_world(has_touch_screen: true)
  tab.click("Pause")
  expect_labels_on_gaps(tab, Framing { x: 480.0, y: 300.0, scale: 0.9944, squash: 0.5 })

  // The fingers go from 100 pixels apart to 150, and their middle moves 25 to the right.
  canvas = css("canvas")
  tab.finger_down(canvas, 430.0, 300.0)
  tab.finger_down(canvas, 530.0, 300.0, finger: 2)
  tab.finger_move(canvas, 580.0, 300.0, finger: 2)
  tab.finger_up(finger: 2)
  tab.finger_up()
  expect_labels_on_gaps(tab, Framing { x: 505.0, y: 300.0, scale: 1.4916, squash: 0.5 })

  tab.finger_down(canvas, 505.0, 280.0)
  tab.finger_move(canvas, 405.0, 320.0)
  tab.finger_up()
  expect_labels_on_gaps(tab, Framing { x: 405.0, y: 340.0, scale: 1.4916, squash: 0.5 })

  // From above, the window's height has to hold 980 lanes, before the zoom.
  tab.click("View from above")
  wait(3s)
  expect_labels_on_gaps(tab, Framing { x: 433.82, y: 324.63, scale: 0.91837, squash: 1.0 })

  tab.resize(800, 490)
  expect_labels_on_gaps(tab, Framing { x: 362.29, y: 265.11, scale: 0.75, squash: 1.0 })
}

test "a dot is hollow while its gap is forming, and solid once the lane is clear" {
  set_time_limit(48m)
  tab = open_world()
  (hollow, solid) = (css(".labels li.forming"), css(".labels li:not(.forming)"))
  tab.click("Pause")
  tab.click("Remove Pan")
  tab.click("Add moon")
  wait(200ms)

  // Janus is new, and time stands still, so it hasn't moved any ice.
  expect tab.texts(hollow).has("Janus 2:1") and tab.texts(solid).has("Mimas 2:1")

  tab.click("Pause")
  wait(6s)
  expect tab.texts(solid).has("Janus 2:1") and tab.texts(solid).has("Mimas 2:1")

  // A gap that's moved to a full lane has to form again.
  tab.click("Pause")
  tab.type("Orbit of Mimas", "465")
  wait(200ms)
  expect tab.texts(hollow).has("Mimas 2:1") and tab.texts(solid).has("Janus 2:1")
}

test "no label is under the list of moons when the sky is full" {
  set_time_limit(48m)
  tab = open_world()
  viewer.fill_sky(tab)
  list = tab.bounding_box(css(".moons"))
  expect not tab.bounding_box(css(".labels li", text: "Rhea 2:1")).overlaps(list)
}

test "no panel or heading covers a label, in wide and narrow windows as the view zooms in" {
  set_time_limit(48m)
  tab = open_world(has_touch_screen: true)
  viewer.fill_sky(tab)
  expect tab.count(css(".labels li")) == 26
  for _ in 0..3 {
    for (width, height) in [(1280, 720), (360, 740), (740, 360), (960, 600)] {
      tab.resize(width, height)
      wait(200ms)
      labels = tab.bounding_boxes(css(".labels li"))
      expect labels.size >= 8
      for cover in tab.bounding_boxes(css(".panel, .title")) {
        expect not labels.any(label => label.overlaps(cover))
      }
    }

    tab.scroll_by(css("canvas"), 0.0, -100.0)
  }
}

test "G leaves one moon's labels and fills the followed one, and Escape brings the others back" {
  set_time_limit(48m)
  tab = open_world()
  (labels, followed) = (css(".labels li"), css(".labels [aria-current=true]"))
  tab.press("p")
  expect tab.count(followed) == 0
  for _ in 0..4 { tab.press("g") }
  wait(200ms)
  expect tab.texts(labels) == ["Mimas 3:1", "Mimas 2:1", "Mimas 5:3", "Mimas 3:2"]
  expect tab.texts(followed) == ["Mimas 3:1"]
  tab.press("escape")
  wait(200ms)
  expect tab.count(labels) == 10 and tab.count(followed) == 0
}
