// Helpers for the tests that open the page.
//
// Each test that opens the world begins with `set_time_limit(48m)`. Its GPU is drawn in software,
// so it takes from ten seconds to five minutes, and that varies several times over with the machine
// and its load. The limit is only there to end a test that hangs, so it's ten times the slowest.
// Stet takes it only as a literal in the test's own block, which is why it can't be set here once.
import math { tau }
import test_tabs { BrowserTab, TestColor, css, open_blank_tab, wait }

// ## Opening the page

// The GPU is drawn in software, so it only draws when a test is about to look.
pub fn open_world(has_touch_screen: Bool = false) -> BrowserTab {
  tab = open_blank_tab()
  tab.add_gpu()
  if has_touch_screen { tab.add_touch_screen() }
  tab.resize(960, 600)
  tab.set_frame_rate(10)
  tab.set_gpu_drawing(false)
  tab.visit("/")
  look(tab)
  tab
}

// Draws a fresh picture, which takes a fifth of a second of the world's time.
pub fn look(tab: BrowserTab) {
  tab.set_gpu_drawing(true)
  wait(200ms)
  tab.set_gpu_drawing(false)
}

// ## Reading the picture

// Where a place in the ring's plane should be in the window. This doesn't use the page's camera,
// so that it can catch a mistake in that.
pub fn pixel(radius: F64, angle: F64) -> (F64, F64) {
  (x, y) = ((angle * tau).cos() * radius, (angle * tau).sin() * radius * -0.5)
  (480.0 + (x * 0.980 + y * 0.199) * 0.9944, 300.0 + (y * 0.980 - x * 0.199) * 0.9944)
}

pub fn radius_at(x: F64, y: F64) -> F64 {
  (right, down) = ((x - 480.0) / 0.9944, (y - 300.0) / 0.9944)
  (right * 0.980 - down * 0.199).hypot((down * 0.980 + right * 0.199) * 2.0)
}

pub fn color(tab: BrowserTab, radius: F64, angle: F64) -> TestColor {
  (x, y) = pixel(radius, angle)
  tab.color_at(css("canvas"), x, y)
}

pub fn brightness(color: TestColor) -> Int { (color.r + color.g + color.b) / 3 }

// The brightness of each pixel down the planet's axis, from its northern belts to its equator.
pub fn down_the_planet(tab: BrowserTab) -> List<Int> {
  List.filled_by(100, k => {
    below_middle = F64(k - 40)
    brightness(tab.color_at(css("canvas"), 480.0 + below_middle * 0.2, 300.0 + below_middle))
  })
}

// How many bright stripes a line of pixels has between dark ones.
pub fn stripes(line: [Int]) -> Int {
  clear = line.filter(level => not (75 < level < 120)).map(level => level >= 120)
  changes = List.filled_by(clear.size - 1, k => clear[k] != clear[k + 1]).count(changed => changed)
  max(changes / 2 - 1, 0)
}

// The mean brightness of eight places that are `step` lanes apart. That evens out the crests and
// troughs of a wake, or catches a line that's only a pixel wide.
pub fn brightness_across(tab: BrowserTab, first_radius: F64, angle: F64, step: F64 = 2.0) -> Int {
  List.filled_by(8, k => brightness(color(tab, first_radius + F64(k) * step, angle))).sum() / 8
}

// The colors all along part of a circle, for finding small sparks.
pub fn arc(tab: BrowserTab, radius: F64, from: F64, to: F64) -> List<TestColor> {
  List.filled_by(60, k => color(tab, radius, from + (to - from) * F64(k) / 60.0))
}

pub fn contrast(colors: [TestColor]) -> Int {
  levels = colors.map(brightness)
  (levels.max() else 0) - (levels.min() else 0)
}

// ## Acting

pub fn point(tab: BrowserTab, radius: F64, angle: F64) {
  (x, y) = pixel(radius, angle)
  tab.point_at(css("canvas"), x, y)
}

pub fn click_at(tab: BrowserTab, radius: F64, angle: F64) {
  (x, y) = pixel(radius, angle)
  click_pixel(tab, x, y)
}

pub fn click_pixel(tab: BrowserTab, x: F64, y: F64) {
  tab.point_at(css("canvas"), x, y)
  tab.pointer_down()
  tab.pointer_up()
}

pub fn touch(tab: BrowserTab, radius: F64, angle: F64, finger: Int = 1) {
  (x, y) = pixel(radius, angle)
  tab.finger_down(css("canvas"), x, y, finger: finger)
}

pub fn slide(tab: BrowserTab, radius: F64, angle: F64, finger: Int = 1) {
  (x, y) = pixel(radius, angle)
  tab.finger_move(css("canvas"), x, y, finger: finger)
}

// The first sky has room for four more moons.
pub fn fill_sky(tab: BrowserTab) {
  for _ in 0..4 { tab.click("Add moon") }
  wait(300ms)
}

// Presses G until a gap is followed.
pub fn follow(tab: BrowserTab, label: Str) {
  for _ in 0..30 {
    tab.press("g")
    wait(100ms)
    if tab.texts(css(".study h2")) == [label] { return }
  }

  panic("G never comes to that gap")
}

// Runs a paused world on fast forward and then at its normal pace, and pauses it again.
pub fn run_for(tab: BrowserTab, fast: Duration, normal: Duration = 0s) {
  for time in [fast, normal] {
    tab.press("f")
    wait(time)
  }

  tab.press("p")
}

// ## Reading the panels
// Each of these first waits for its panel to be redrawn.

pub data Account { in_ring: Int, fallen: Int, escaped: Int, poured: Int }

pub fn account(tab: BrowserTab) -> Account {
  wait(400ms)
  shown = tab.texts(css(".accounts dd")).map(text => text.replace(",", "").to_int() else never)
  [in_ring, fallen, escaped, poured] = shown else panic("the account has four figures")
  Account { in_ring, fallen, escaped, poured }
}

// The points along the top of the cross-section.
pub fn cross_section(tab: BrowserTab) -> Text {
  wait(400ms)
  tab.attribute(css(".accounts polygon:first-child"), "points") else panic("no cross-section")
}

// Each moon's name, orbit and mass, as in "Mimas 432 3, Pan 232 2".
pub fn listed_moons(tab: BrowserTab) -> Text {
  wait(200ms)
  tab.texts(css(".moon b"))
    .map(name => "{name} {tab.value("Orbit of {name}")} {tab.value("Mass of {name}")}")
    .join(", ")
}

pub fn hint(tab: BrowserTab) -> Text {
  wait(200ms)
  tab.texts(css(".title p")).join("")
}

// The card's title and its figures: the radius, the orbit, and the laps of the ice and the moon.
pub fn card(tab: BrowserTab) -> Text {
  wait(200ms)
  tab.texts(css(".study :is(h2, dd)")).join(", ")
}
