import test_tabs { BrowserTab, css, wait }
import ../viewer {
  Account, account, arc, click_at, color, cross_section, hint, listed_moons, look, open_world,
  point, slide, touch,
}

with test_tabs

fn press_times(tab: BrowserTab, key: Str, times: Int) {
  for _ in 0..times { tab.press(key) }
}

// What the panels show, which tells one gesture's work from another's.
data Outcome { account: Account, outline: Text, moons: Text }

fn outcome(tab: BrowserTab) -> Outcome {
  Outcome { account: account(tab), outline: cross_section(tab), moons: listed_moons(tab) }
}

// The world is paused, and the keys' pointer is at (480, 300), on the planet.
fn open_by_keys() -> BrowserTab {
  tab = open_world()
  tab.press("p")
  tab.press("tab")
  expect tab.is_focused(css("canvas"))
  tab
}

test "the keyboard pours where its crosshair is shown, for as long as the space bar is held" {
  set_time_limit(48m)
  tab = open_by_keys()
  before = account(tab).poured

  // This comes to (240, 350), in the amber band.
  press_times(tab, "left", 24)
  press_times(tab, "down", 5)
  crosshair = tab.bounding_box(css(".crosshair"))
  expect (crosshair.x, crosshair.y) == (240.0, 350.0)
  expect account(tab).poured == before
  tab.key_down("space")
  wait(300ms)
  tab.key_up("space")
  after = account(tab).poured
  expect after != before and account(tab).poured == after

  look(tab)
  patch = color(tab, 246.0, 0.5)
  expect patch.b > patch.r + 20
  under_crosshair = tab.color_at(css("canvas"), crosshair.x, crosshair.y)
  expect under_crosshair.b > under_crosshair.r + 20
}

fn first_label(tab: BrowserTab) -> (F64, F64) {
  wait(200ms)
  box = tab.bounding_box(css(".labels li", text: "Mimas 3:1"))
  (box.x, box.y)
}

fn drag_by_keys(tab: BrowserTab, key: Str, times: Int) {
  tab.key_down("space")
  press_times(tab, key, times)
  tab.key_up("space")
  wait(200ms)
}

test "the keys do every other thing that a pointer does: zoom, pan, place, carry and drop" {
  set_time_limit(48m)
  tab = open_by_keys()
  home = first_label(tab)
  tab.press("+")
  zoomed = first_label(tab)
  expect zoomed.0 > home.0 + 20.0
  drag_by_keys(tab, "left", 3)
  expect first_label(tab) == (zoomed.0 - 30.0, zoomed.1)
  tab.press("0")
  expect first_label(tab) == home

  // The places (80, 380) and (180, 380) are 410 and 315 lanes from the planet's middle.
  press_times(tab, "left", 37)
  press_times(tab, "down", 8)
  tab.press("space")
  wait(200ms)
  expect tab.value("Orbit of Janus") == "410"
  drag_by_keys(tab, "right", 10)
  expect tab.value("Orbit of Janus") == "314"
  drag_by_keys(tab, "up", 8)
  drag_by_keys(tab, "right", 30)
  expect tab.texts(css(".moon b")) == ["Mimas", "Pan"]
}

test "a press by the space bar ends when the focus moves on" {
  set_time_limit(48m)
  tab = open_by_keys()
  before = account(tab).poured
  press_times(tab, "left", 24)
  tab.key_down("space")
  tab.press("tab")
  after = account(tab).poured
  expect after != before and account(tab).poured == after
}

test "a stroke pours nothing while the GPU is away and there's no picture to aim at" {
  set_time_limit(48m)
  tab = open_world()
  point(tab, 250.0, 0.5)
  tab.pointer_down()
  wait(200ms)
  tab.lose_gpu(missing_for: 5s)
  before = account(tab).poured
  point(tab, 330.0, 0.4)
  tab.pointer_up()
  expect account(tab).poured == before
}

test "Start over ends a press that's pouring, but Start with no ice doesn't" {
  set_time_limit(48m)
  tab = open_world()
  tab.press("p")
  tab.press("l")
  button = each("Start over", "Start with no ice")
  first = account(tab).poured
  point(tab, 300.0, 0.5)
  tab.pointer_down()
  expect account(tab).poured > first
  tab.press_in(button, "enter")
  begun = account(tab).poured
  point(tab, 250.0, 0.5)
  later = account(tab).poured
  expect if button == "Start over" {
    begun == later == 4_529_815_040
  } else {
    begun < later < 1_000_000_000
  }
}

// ## Fingers

// Time stands still, with Mimas at the angle 0.991 and Pan at 0.775.
fn open_by_touch() -> BrowserTab {
  tab = open_world(has_touch_screen: true)
  tab.press("p")
  tab
}

test "a pinch on the ring zooms and pours nothing, even if one finger stays down after it" {
  set_time_limit(48m)
  tab = open_by_touch()
  tab.click("Start with no ice")
  home = first_label(tab)
  touch(tab, 250.0, 0.5)
  wait(100ms)
  touch(tab, 250.0, 0.0, finger: 2)
  slide(tab, 330.0, 0.0, finger: 2)
  tab.finger_up(finger: 2)
  slide(tab, 250.0, 0.7)
  wait(400ms)
  tab.finger_up()
  expect account(tab).poured == 0 and first_label(tab).0 > home.0 + 50.0
}

test "a pinch that begins on a moon, and slips, leaves it where it was" {
  set_time_limit(48m)
  tab = open_by_touch()
  look(tab)
  before = arc(tab, 432.0, 0.97, 1.01)
  expect before.any(color => color.r > 200)
  touch(tab, 432.0, 0.99)
  slide(tab, 424.0, 0.99)
  wait(100ms)
  touch(tab, 250.0, 0.0, finger: 2)
  slide(tab, 150.0, 0.0, finger: 2)
  tab.finger_up(finger: 2)
  tab.finger_up()
  wait(400ms)
  expect tab.value("Orbit of Mimas") == "432"

  // Once the view is zoomed out again, Mimas is drawn on the same pixels.
  tab.press_in(css("canvas"), "0")
  look(tab)
  expect arc(tab, 432.0, 0.97, 1.01).map(color => color.r > 200)
    == before.map(color => color.r > 200)
}

test "a pinch changes only the view, whatever it begins on and however it ends" {
  set_time_limit(48m)
  tab = open_by_touch()
  (before, home) = (outcome(tab), first_label(tab))

  // The first finger is on the ring, a moon, the sky, the space inside the ring or the planet.
  for (radius, angle) in [(250.0, 0.5), (432.0, 0.99), (420.0, 0.5), (145.0, 0.5), (60.0, 0.5)] {
    for (delay, lifts_first, lifts_last) in [(0ms, 1, 2), (200ms, 2, 1)] {
      touch(tab, radius, angle)
      slide(tab, radius - 3.0, angle)
      wait(delay)
      touch(tab, 200.0, 0.0, finger: 2)
      slide(tab, if angle == 0.5 { 340.0 } else { 100.0 }, 0.0, finger: 2)
      tab.finger_up(finger: lifts_first)

      // The finger that's left rests on the planet, where a moon that it held would be removed.
      slide(tab, 0.0, 0.0, finger: lifts_last)
      expect outcome(tab) == before
      tab.finger_up(finger: lifts_last)
      expect outcome(tab) == before and first_label(tab) != home
      tab.press_in(css("canvas"), "0")
      expect first_label(tab) == home
    }
  }
}

test "a pinch with either finger on a panel pours nothing, but a later finger there ends nothing" {
  set_time_limit(48m)
  tab = open_by_touch()
  tab.click("Start with no ice")
  for (is_panel_first, delay) in [(true, 100ms), (false, 100ms), (true, 300ms), (false, 300ms)] {
    before = account(tab).poured
    if is_panel_first {
      tab.finger_down(css(".accounts"), 100.0, 20.0, finger: 2)
    } else {
      touch(tab, 250.0, 0.0)
    }

    wait(delay)
    if is_panel_first {
      touch(tab, 250.0, 0.0)
    } else {
      tab.finger_down(css(".accounts"), 100.0, 20.0, finger: 2)
    }

    landed = account(tab).poured
    slide(tab, 330.0, if is_panel_first { 0.1 } else { 0.9 })
    tab.finger_up(finger: 2)
    tab.finger_up()
    expect if delay == 100ms {
      account(tab).poured == before
    } else {
      account(tab).poured != landed
    }
  }

  // One finger after another is no pinch, however quick they are.
  before = account(tab).poured
  tab.tap("Rose ice")
  touch(tab, 250.0, 0.5)
  tab.finger_up()
  expect account(tab).poured != before
}

test "a quick tap pours, and a quick stroke pours from where the finger landed" {
  set_time_limit(48m)
  tab = open_by_touch()
  tab.click("Start with no ice")

  // The stroke begins where the label Pan 3:2 would be.
  tab.press("l")
  touch(tab, 300.0, 0.0)
  wait(50ms)
  tab.finger_up()
  touch(tab, 200.0, 0.5)
  wait(50ms)
  slide(tab, 330.0, 0.5)
  wait(50ms)
  tab.finger_up()
  look(tab)
  expect color(tab, 300.0, 0.0).b > 150 and color(tab, 250.0, 0.0).b < 80
  for radius in 195..=335 by 5 { expect color(tab, F64(radius), 0.5).b > 150 }
  expect color(tab, 180.0, 0.5).b < 80
}

test "a second finger that comes late ends the stroke, and what was poured stays" {
  set_time_limit(48m)
  tab = open_by_touch()
  tab.click("Start with no ice")
  touch(tab, 250.0, 0.5)
  wait(210ms)
  touch(tab, 250.0, 0.0, finger: 2)
  after = account(tab).poured
  slide(tab, 330.0, 0.5)
  tab.finger_up(finger: 2)
  slide(tab, 250.0, 0.7)
  tab.finger_up()
  expect after > 0 and account(tab).poured == after
}

test "a finger that stays down acts before it lifts, but not while the GPU is away" {
  set_time_limit(48m)
  tab = open_by_touch()
  touch(tab, 432.0, 0.99)
  slide(tab, 400.0, 0.99)
  wait(100ms)
  expect tab.value("Orbit of Mimas") == "432"
  wait(200ms)
  expect tab.value("Orbit of Mimas") == "400"
  tab.finger_up()

  before = account(tab).poured
  tab.lose_gpu(missing_for: 5s)
  touch(tab, 250.0, 0.5)
  wait(300ms)
  tab.finger_up()
  expect account(tab).poured == before
}

// ## Between the planet and the ring

test "a tap between the planet and the ring places a moon, and one at the ring's edge pours" {
  set_time_limit(48m)
  tab = open_world()
  tab.press("p")
  before = account(tab).poured
  point(tab, 145.0, 0.5)
  expect hint(tab).starts_with("Tap to place a moon here.")
  click_at(tab, 145.0, 0.5)
  expect listed_moons(tab) == "Mimas 432 3, Pan 232 2, Janus 145 3"
  expect tab.texts(css(".labels li", showing: "Janus")) == ["Janus 3:4", "Janus 2:3", "Janus 1:2"]

  tab.click("Remove Janus")
  click_at(tab, 132.0, 0.5)
  expect listed_moons(tab) == "Mimas 432 3, Pan 232 2, Janus 140 3"
    and account(tab).poured == before

  tab.click("Remove Janus")
  click_at(tab, 156.0, 0.5)
  expect listed_moons(tab) == "Mimas 432 3, Pan 232 2" and account(tab).poured != before
}

test "with six moons, a tap on either side of the ring does nothing, and the hint says why" {
  set_time_limit(48m)
  tab = open_world()
  tab.press("p")
  viewer.fill_sky(tab)
  before = outcome(tab)
  for radius in [145.0, 400.0] {
    click_at(tab, radius, 0.5)
    expect hint(tab) == "The sky is full. Drop a moon on the planet to make room for another."
    expect outcome(tab) == before
  }
}

// ## A held moon, and a view that changes

fn place_janus(radius: F64, angle: F64) -> BrowserTab {
  tab = open_world()
  tab.press("p")
  click_at(tab, radius, angle)
  wait(200ms)
  tab
}

test "a held moon stays when the view tilts" {
  set_time_limit(48m)
  tab = place_janus(148.0, 0.75)
  tab.pointer_down()
  tab.press("v")
  wait(2s)
  tab.pointer_up()
  expect listed_moons(tab) == "Mimas 432 3, Pan 232 2, Janus 148 3"
}

test "a held moon stays when the view zooms out" {
  set_time_limit(48m)
  tab = place_janus(380.0, 0.5)
  canvas = css("canvas")

  // A test's wheel always turns at the window's middle, so the keys zoom in on Janus instead.
  press_times(tab, "left", 37)
  press_times(tab, "down", 8)
  press_times(tab, "+", 15)

  // This drags the sky above Janus, until Janus is in the middle of the window.
  tab.point_at(canvas, 108.0, 250.0)
  tab.pointer_down()
  tab.point_at(canvas, 480.0, 200.0)
  tab.pointer_up()
  tab.point_at(canvas, 480.0, 300.0)
  expect hint(tab).starts_with("Drag Janus in or out")

  tab.pointer_down()
  for _ in 0..15 { tab.scroll_by(canvas, 0.0, 100.0) }
  tab.pointer_up()
  expect listed_moons(tab) == "Mimas 432 3, Pan 232 2, Janus 380 3"
}

// ## Two pointers at once

test "a mouse that isn't pressed neither pours a finger's ice nor drops its moon" {
  set_time_limit(48m)
  tab = open_by_touch()
  tab.press("l")
  tab.click("Start with no ice")
  point(tab, 300.0, 0.0)
  touch(tab, 300.0, 0.5)
  wait(300ms)
  (x, y) = viewer.pixel(300.0, 0.0)
  tab.point_at(css("canvas"), x + 1.0, y)
  wait(300ms)
  tab.finger_up()
  look(tab)
  expect color(tab, 300.0, 0.5).b > 150
  for radius in [170.0, 225.0, 279.0, 321.0] {
    expect color(tab, radius, 0.5).b < 80 and color(tab, radius, 0.0).b < 80
  }

  touch(tab, 432.0, 0.99)
  wait(300ms)
  point(tab, 0.0, 0.0)
  tab.finger_up()
  expect listed_moons(tab) == "Mimas 432 3, Pan 232 2"
}

test "a press by the mouse ends a finger's stroke, and neither pours again" {
  set_time_limit(48m)
  tab = open_by_touch()
  tab.press("l")
  tab.click("Start with no ice")
  touch(tab, 300.0, 0.5)
  expect account(tab).poured > 0
  point(tab, 300.0, 0.0)
  tab.pointer_down()
  poured = account(tab).poured
  slide(tab, 250.0, 0.5)
  expect account(tab).poured == poured
  tab.pointer_up()
  expect account(tab).poured == poured
  tab.finger_up()
  expect account(tab).poured == poured
}

// All that another pointer can do without pressing on the picture.
type Meddling = nothing | roam | leave | right_click | let_go | tab_back | touch_panel

fn meddle(tab: BrowserTab, meddling: Meddling) {
  (canvas, panel) = (css("canvas"), css(".accounts"))
  match meddling {
    :nothing => {}
    :roam => for (radius, angle) in [(330.0, 0.1), (0.0, 0.0)] { point(tab, radius, angle) }
    :leave => {
      point(tab, 0.0, 0.0)
      tab.hover(panel)
    }
    :right_click => tab.right_click(canvas)
    :let_go => {
      tab.hover(panel)
      tab.pointer_down()
      point(tab, 0.0, 0.0)
      tab.pointer_up()
    }
    :tab_back => {
      tab.press_in(canvas, "tab")
      tab.press("shift+tab")
    }
    :touch_panel => tab.tap(panel)
  }
}

test "a finger's or the mouse's gesture does the same, whatever another pointer does meanwhile" {
  set_time_limit(48m)
  tab = open_by_touch()
  tab.press("5")
  is_finger = each(true, false)
  meddlings: List<Meddling> = if is_finger {
    [:nothing, :roam, :leave, :right_click, :let_go, :tab_back]
  } else {
    [:nothing, :tab_back, :touch_panel]
  }

  // These sweep, carry Mimas, and place a moon.
  for (from, to, angle) in [(250.0, 300.0, 0.5), (432.0, 400.0, 0.987), (420.0, 420.0, 0.5)] {
    var outcomes = List<Outcome>()
    for meddling in meddlings {
      tab.click("Start over")
      before = outcome(tab)
      if is_finger {
        touch(tab, from, angle)
      } else {
        point(tab, from, angle)
        tab.pointer_down()
      }

      wait(300ms)
      meddle(tab, meddling)
      if is_finger { slide(tab, to, angle) } else { point(tab, to, angle) }
      meddle(tab, meddling)
      if is_finger { tab.finger_up() } else { tab.pointer_up() }
      outcomes.push(outcome(tab))
      expect outcomes.last() != before and outcomes.last() == outcomes.first()
    }
  }
}

test "the space bar's gesture does the same, whatever a mouse that isn't pressed does meanwhile" {
  set_time_limit(48m)
  tab = open_by_keys()
  tab.press("5")
  var outcomes = List<Outcome>()
  for meddling in [Meddling.nothing, :roam, :leave, :right_click] {
    tab.press_in("Start over", "enter")
    tab.focus(css("canvas"))
    press_times(tab, "left", 24)
    before = outcome(tab)
    tab.key_down("space")
    meddle(tab, meddling)
    press_times(tab, "left", 4)
    tab.key_up("space")
    outcomes.push(outcome(tab))
    expect outcomes.last() != before and outcomes.last() == outcomes.first()
  }
}
