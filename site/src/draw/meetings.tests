import math
import test_tabs { BrowserTab, TestColor, css }
import ../viewer { brightness, color, follow, look, open_world, pixel, run_for }

with test_tabs

// Where Mimas and Pan are when the first sky is paused.
const mimas_angle = 0.9908
const pan_angle = 0.7746

fn is_bright(color: TestColor) -> Bool { color.r > 240 and color.g > 240 and color.b > 200 }

fn is_grey(color: TestColor) -> Bool { 110 < color.r < 215 and (color.b - color.r).abs() < 30 }

// The colors at eight pixels around a place in the ring's plane.
fn around(tab: BrowserTab, radius: F64, angle: F64, distance: F64) -> List<TestColor> {
  (x, y) = pixel(radius, angle)
  List.filled_by(8, k => {
    way = F64(k) * math.tau / 8.0
    tab.color_at(css("canvas"), x + way.cos() * distance, y + way.sin() * distance)
  })
}

fn has_bright_circle(tab: BrowserTab, radius: F64, angle: F64) -> Bool {
  around(tab, radius, angle, 10.5).count(is_bright) >= 6
}

fn has_grey_circle(tab: BrowserTab, radius: F64, angle: F64) -> Bool {
  around(tab, radius, angle, 4.5).count(is_grey) >= 4 and brightness(color(tab, radius, angle)) < 90
}

test "the markers and their circles show on ice and in the dark, and a meeting flashes" {
  set_time_limit(48m)
  tab = open_world()
  tab.press("p")
  if each(false, true) { tab.click("Start with no ice") }
  follow(tab, "Mimas 3:1")
  look(tab)
  opposite = mimas_angle + 0.5
  expect is_bright(color(tab, 207.5, mimas_angle)) and is_grey(color(tab, 218.0, mimas_angle))
  expect has_bright_circle(tab, 207.5, mimas_angle) and has_bright_circle(tab, 207.5, opposite)
  expect not is_bright(color(tab, 207.5, opposite))
  for degrees in [31.7, 227.5, 259.2] {
    expect has_grey_circle(tab, 215.5, mimas_angle + degrees / 360.0)
  }

  // This circle is behind the planet's blue pole.
  expect not has_grey_circle(tab, 215.5, mimas_angle + 95.0 / 360.0)

  // The bright marker takes 17.54 seconds to go around, and the grey one 18.54.
  run_for(tab, fast: 4s, normal: 1s)
  look(tab)
  expect is_bright(color(tab, 207.5, mimas_angle + 13.0 / 17.54))
  expect is_grey(color(tab, 215.5, mimas_angle + 13.0 / 18.54))

  // A flash is brighter than any ice, and reaches beyond the circle. It's at 26.3 seconds.
  // Before and after, only the marker's own tail crosses there.
  run_for(tab, fast: 4s, normal: 1.2s)
  look(tab)
  expect around(tab, 207.5, opposite, 15.0).count(is_bright) <= 1
  run_for(tab, fast: 0s, normal: 200ms)
  look(tab)
  expect around(tab, 207.5, opposite, 15.0).count(is_bright) == 8
  run_for(tab, fast: 0s, normal: 1.5s)
  look(tab)
  expect around(tab, 207.5, opposite, 15.0).count(is_bright) <= 1

  tab.click("Remove Mimas")
  look(tab)
  expect not has_bright_circle(tab, 207.5, mimas_angle)
    and not has_bright_circle(tab, 207.5, opposite)
  expect not is_bright(color(tab, 207.5, mimas_angle + 27.9 / 17.54))
}

fn is_pan(color: TestColor) -> Bool { color.g > color.r + 10 and color.g > color.b + 15 }

// Pan is `size` pixels in radius, and can be seen inside the bright marker.
fn has_collar(tab: BrowserTab, angle: F64, size: F64) -> Bool {
  around(tab, 232.5, angle, size + 5.5).all(is_bright)
    and around(tab, 232.0, angle, size / 2.0).count(is_pan) >= 5
}

test "at 1:1 the bright marker goes around its moon, has no circle, and is hidden by the planet" {
  set_time_limit(48m)
  tab = open_world()
  tab.press("p")
  follow(tab, "Pan 1:1")
  look(tab)
  expect has_collar(tab, pan_angle, 7.9) and not has_bright_circle(tab, 232.5, pan_angle)

  // A heavier moon is large enough to be seen with the grey marker on it.
  tab.type("Mass of Pan", "5")
  look(tab)
  expect has_collar(tab, pan_angle, 14.4) and is_grey(color(tab, 240.5, pan_angle))
  tab.type("Mass of Pan", "2")

  // Pan takes 20.7 seconds to go around.
  run_for(tab, fast: 1s, normal: 1s)
  look(tab)
  expect has_collar(tab, pan_angle + 4.0 / 20.7, 7.9)
  run_for(tab, fast: 1s, normal: 2.8s)
  look(tab)
  behind = pan_angle + 9.8 / 20.7
  expect not is_bright(color(tab, 232.5, behind))

  // Pan is 12 pixels inside the planet's outline, so just the top of the collar shows.
  expect around(tab, 232.5, behind, 13.4).map(is_bright)
    == [false, false, false, false, false, false, true, false]
}
