// The broom, as the page shows it.
import math { tau }
import test_tabs { BrowserTab, css, wait }
import ../viewer {
  account, brightness, click_at, click_pixel, color, cross_section, follow, hint, listed_moons,
  look, open_world, point, slide, touch,
}

with test_tabs

fn open_with_broom(has_touch_screen: Bool = false) -> BrowserTab {
  tab = open_world(has_touch_screen: has_touch_screen)
  tab.press("p")
  tab.press("5")
  tab
}

fn sweep_around(tab: BrowserTab, radius: F64) {
  point(tab, radius, 0.125)
  tab.pointer_down()
  for k in 1..=24 { point(tab, radius, 0.125 + F64(k) / 24.0) }
  tab.pointer_up()
}

fn is_lane_bare(outline: Str, radius: Int) -> Bool { outline.contains(" {radius - 160}.5,40.0 ") }

fn has_hole(tab: BrowserTab, angle: F64) -> Bool {
  look(tab)
  [288.5, 294.0, 299.5].all(radius => brightness(color(tab, radius, angle)) < 60)
}

fn chosen(tab: BrowserTab) -> List<Text> {
  labels: List<Text> = ["Frost ice", "Amber ice", "Rose ice", "Aqua ice", "Broom"]
  labels.filter(label => tab.attribute(label, "aria-pressed") == "true")
}

// How many bright stretches the circle under the pointer has. A solid line has no ends, and
// gives 0.
fn dashes_around(tab: BrowserTab, radius: F64) -> Int {
  look(tab)
  levels = List.filled_by(64, k => {
    (x, y) = (radius + (F64(k) * tau / 64.0).cos() * 13.0, (F64(k) * tau / 64.0).sin() * 13.0)
    brightness(color(tab, x.hypot(y), y.atan2(x) / tau))
  })

  expect levels.any(level => level > 200)
  lit = levels.filter(level => not (90 < level < 150)).map(level => level >= 150)
  List.filled_by(lit.size, k => lit[k] and not lit[(k + 1) % lit.size]).count(is_end => is_end)
}

test "the broom is a fifth choice, and the hint and the circle under the pointer say so" {
  set_time_limit(48m)
  tab = open_with_broom()
  tab.click("Start with no ice")
  expect chosen(tab) == ["Broom"] and hint(tab).contains("press on the ring to sweep,")
  point(tab, 294.0, 0.0)
  expect hint(tab).starts_with("Press to sweep the ice aside.")
  expect dashes_around(tab, 294.0) == 8

  tab.press("1")
  expect chosen(tab) == ["Frost ice"] and hint(tab).starts_with("Press to pour ice.")
  expect dashes_around(tab, 294.0) == 0

  for _ in 0..2 { tab.click("Broom") }
  expect chosen(tab) == ["Broom"]
  tab.click("Frost ice")
  expect chosen(tab) == ["Frost ice"] and hint(tab).contains("press on the ring to pour ice,")
}

test "a click or the space bar leaves a hole in the picture, and the account as it was" {
  set_time_limit(48m)
  tab = open_with_broom()
  expect not has_hole(tab, 0.45) and not has_hole(tab, 0.4684)
  (before, elsewhere) = (account(tab), color(tab, 294.0, 0.7))
  click_at(tab, 294.0, 0.45)
  expect has_hole(tab, 0.45) and color(tab, 294.0, 0.7) == elsewhere

  // This comes to (190, 330), which is 293 lanes out.
  expect not has_hole(tab, 0.4684)
  for _ in 0..29 { tab.press("left") }
  for _ in 0..3 { tab.press("down") }
  tab.press("space")
  expect has_hole(tab, 0.4684) and account(tab) == before
}

test "a swept track makes a notch in the cross-section, and gets no label" {
  set_time_limit(48m)
  tab = open_with_broom()
  for name in ["Mimas", "Pan"] { tab.click("Remove {name}") }
  expect not is_lane_bare(cross_section(tab), 250)
  sweep_around(tab, 250.0)
  outline = cross_section(tab)
  for radius in 242..=258 { expect is_lane_bare(outline, radius) }
  expect not is_lane_bare(outline, 235) and not is_lane_bare(outline, 265)
  expect tab.count(css(".labels li")) == 0
}

test "a stroke passes over the labels, and the card says that the lane it has swept is open" {
  set_time_limit(48m)
  tab = open_with_broom()
  follow(tab, "Pan 3:4")
  expect tab.texts(css(".state")) == ["This lane keeps time, but hasn't cleared."]
  sweep_around(tab, 281.0)
  expect listed_moons(tab) == "Mimas 432 3, Pan 232 2"
  expect tab.texts(css(".study h2, .state")) == ["Pan 3:4", "Open"]
}

test "with the broom, moons are still caught and placed and labels pressed, and no ice moves" {
  set_time_limit(48m)
  tab = open_with_broom()
  before = (account(tab), cross_section(tab))
  point(tab, 432.0, 0.9908)
  tab.pointer_down()
  point(tab, 400.0, 0.9908)
  tab.pointer_up()
  label = tab.bounding_box(css(".labels li", text: "Pan 1:1"))
  click_pixel(tab, label.x + 30.0, label.y + 8.0)
  click_at(tab, 480.0, 0.7)
  expect listed_moons(tab) == "Mimas 400 3, Pan 232 2, Janus 480 3"
  expect tab.texts(css(".study h2")) == ["Pan 1:1"]
  expect (account(tab), cross_section(tab)) == before
}

test "a pinch with the broom only zooms, and a lone finger's quick tap sweeps" {
  set_time_limit(48m)
  tab = open_with_broom(has_touch_screen: true)
  (before, labels) = (cross_section(tab), tab.bounding_boxes(css(".labels li")))
  touch(tab, 294.0, 0.45)
  wait(100ms)
  touch(tab, 200.0, 0.0, finger: 2)
  slide(tab, 330.0, 0.45)
  slide(tab, 330.0, 0.0, finger: 2)
  tab.finger_up()
  tab.finger_up(finger: 2)
  expect cross_section(tab) == before and tab.bounding_boxes(css(".labels li")) != labels

  tab.press_in(css("canvas"), "0")
  expect not has_hole(tab, 0.45)
  touch(tab, 294.0, 0.45)
  tab.finger_up()
  tapped = cross_section(tab)
  expect has_hole(tab, 0.45) and tapped != before

  // A click there finds nothing left to move.
  click_at(tab, 294.0, 0.45)
  expect cross_section(tab) == tapped
}

test "a press that's pouring goes on when 5 is pressed, and the next press sweeps" {
  set_time_limit(48m)
  tab = open_with_broom()
  tab.press("2")
  point(tab, 294.0, 0.4)
  tab.pointer_down()
  tab.press("5")
  before = account(tab)
  point(tab, 294.0, 0.45)
  expect hint(tab).starts_with("Press to pour ice.")
  tab.pointer_up()
  poured = account(tab)
  look(tab)
  streak = color(tab, 294.0, 0.425)
  expect poured != before and streak.r > streak.b + 40

  tab.pointer_down()
  tab.pointer_up()
  expect has_hole(tab, 0.45) and account(tab) == poured
}
