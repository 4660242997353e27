import test_tabs { BrowserTab, css, wait }
import ../viewer { account, brightness_across, fill_sky, listed_moons, look, open_world }

with test_tabs

test "a removed moon's labels go at once, and its gap fills slowly" {
  set_time_limit(48m)
  tab = open_world()
  tab.click("Remove Mimas")
  tab.click("Remove Pan")
  look(tab)
  expect tab.count(css(".labels li")) == 0 and tab.is_visible("Nothing holds the gaps open.")
  expect brightness_across(tab, 271.5, 0.5, step: 0.25) < 50

  wait(15s)
  look(tab)
  expect brightness_across(tab, 271.5, 0.5, step: 0.25) > 100
}

test "moons are added, moved and weighed from the list" {
  set_time_limit(48m)
  tab = open_world()
  tab.click("Remove Pan")
  tab.type("Orbit of Mimas", "520")
  tab.type("Mass of Mimas", "5")
  wait(100ms)
  expect tab.texts(css(".labels li")) == ["Mimas 3:1", "Mimas 2:1"]
  expect (tab.value("Orbit of Mimas"), tab.value("Mass of Mimas")) == ("520", "5")

  for _ in 0..5 {
    tab.click("Add moon")
    wait(100ms)
  }

  expect tab.texts(css(".moon b")) == ["Mimas", "Janus", "Pan", "Atlas", "Rhea", "Dione"]
  expect tab.is_disabled("Add moon")
}

fn are_lanes_of_mimas_traced(tab: BrowserTab) -> Bool {
  look(tab)
  level = brightness_across(tab, 271.5, 0.5, step: 0.25)
  expect level < 45 or level > 80
  level > 80
}

test "a moon's lanes are traced while its row is pointed at, or has the focus" {
  set_time_limit(48m)
  tab = open_world()
  tab.press("p")
  tab.press("l")
  tab.hover(css(".moon b", text: "Mimas"))
  expect are_lanes_of_mimas_traced(tab)
  tab.hover(css(".accounts"))
  expect not are_lanes_of_mimas_traced(tab)
  tab.focus("Orbit of Mimas")
  expect are_lanes_of_mimas_traced(tab)
}

test "a moon that's removed while the GPU is away leaves the list and the labels at once" {
  set_time_limit(48m)
  tab = open_world()
  tab.lose_gpu(missing_for: 5s)
  wait(100ms)
  tab.click("Remove Pan")
  wait(200ms)
  expect tab.texts(css(".moon b")) == ["Mimas"] and not tab.screen().contains("Pan")
}

test "each control shows its effect in the same way, with or without the GPU" {
  set_time_limit(48m)
  tab = open_world()
  if each(false, true) { tab.lose_gpu(missing_for: 5s) }
  wait(100ms)
  for (button, names) in [
    ("Add moon", "Mimas Pan Janus"),
    ("Remove Mimas", "Pan Janus"),
    ("Start over", "Mimas Pan"),
  ] {
    tab.click(button)
    wait(200ms)
    expect tab.texts(css(".moon b")).join(" ") == names
  }

  tab.click("Start with no ice")
  expect account(tab).poured == 0
}

test "a folded list counts the moons, and leaves its room to the pointer and the labels" {
  set_time_limit(48m)
  tab = open_world(has_touch_screen: true)
  tab.press("p")
  tab.resize(780, 360)
  fill_sky(tab)
  open = tab.bounding_box(css(".moons"))
  tab.click("Fold the list")
  wait(300ms)
  expect tab.texts(css(".moons")) == ["6 moons"]
    and tab.count(css(".moons :is(button, input)")) == 1
  labels = tab.bounding_boxes(css(".labels li"))
  expect labels.any(label => label.overlaps(open))
  for cover in tab.bounding_boxes(css(".panel, .title")) {
    expect not labels.any(label => label.overlaps(cover))
  }

  // The amber band passes here, under where the list was.
  (canvas, x, y) = (css("canvas"), 500.0, 225.0)
  expect x > open.x and y > open.y
  before = account(tab).poured
  tab.finger_down(canvas, x, y)
  tab.finger_up()
  expect account(tab).poured != before

  // Mimas is dropped on the planet.
  tab.finger_down(canvas, 684.0, 129.0)
  tab.finger_move(canvas, 390.0, 170.0)
  tab.finger_up()
  wait(200ms)
  tab.click("5 moons")
  names: List<Text> = ["Pan", "Janus", "Atlas", "Rhea", "Dione"]
  expect tab.texts(css(".moon b")) == names
  for name in names.reversed() {
    tab.click("Remove {name}")
    wait(200ms)
  }

  expect tab.is_visible("Nothing holds the gaps open.")
}

test "the list folds by the keys too, down to one moon or none, and stays folded without the GPU" {
  set_time_limit(48m)
  tab = open_world()
  for (name, count) in [("Pan", "1 moon"), ("Mimas", "No moons")] {
    tab.click("Remove {name}")
    wait(200ms)
    expect tab.attribute("Fold the list", "aria-expanded") == "true"
    tab.press_in("Fold the list", "enter")
    expect tab.texts(css(".moons")) == [count] and tab.is_focused(count)
    expect tab.attribute(count, "aria-expanded") == "false"
    tab.press("enter")
  }

  tab.click("Fold the list")
  tab.lose_gpu(missing_for: 3s)
  wait(3s)
  expect tab.count(css(".moons")) == 0
  wait(3s)
  expect tab.texts(css(".moons")) == ["No moons"]
}

fn more(tab: BrowserTab) -> List<Text> {
  wait(300ms)
  tab.texts(css(".more span"))
}

test "the list says how many rows are out of sight, as it's filled, scrolled and resized" {
  set_time_limit(48m)
  tab = open_world(has_touch_screen: true)
  (width, height) = each((390, 780), (780, 360))
  tab.resize(width, height)
  expect more(tab).is_empty()
  tab.click("Add moon")
  expect more(tab) == ["1 more below"]
  for _ in 0..3 { tab.click("Add moon") }
  expect more(tab) == ["4 more below"]

  // The wheel scrolls by one row, and then a finger drags the names to their end.
  rows = css(".rows")
  tab.scroll_by(rows, 0.0, 36.0)
  expect more(tab) == ["1 more above", "3 more below"]
  tab.finger_down(rows, 20.0, 70.0)
  tab.finger_move(rows, 20.0, -100.0)
  tab.finger_up()
  expect more(tab) == ["4 more above"]
  (last, shown) = (tab.bounding_box(css(".moon:last-child")), tab.bounding_box(rows))
  expect (last.y + last.height).is_near(shown.y + shown.height, 1.0)
  tab.click("Remove Dione")
  expect more(tab) == ["3 more above"]

  tab.click("Fold the list")
  tab.click("5 moons")
  expect more(tab) == ["3 more below"]
  tab.resize(960, 600)
  expect more(tab).is_empty()
}

// ## A finger on a slider

// The list has three rows, and room for two.
fn open_on_phone() -> BrowserTab {
  tab = open_world(has_touch_screen: true)
  tab.press("p")
  tab.resize(390, 780)
  tab.tap("Add moon")
  expect more(tab) == ["1 more below"]
  tab
}

const untouched_sky = "Mimas 432 3, Pan 232 2, Janus 400 2"

// A slider doesn't show a new value while a finger is on it, but the labels do.
fn labels(tab: BrowserTab) -> List<Text> {
  wait(200ms)
  tab.texts(css(".labels li"))
}

// These two take pixels of the window.
fn land(tab: BrowserTab, x: F64, y: F64, finger: Int = 1) {
  list = tab.bounding_box(css(".moons"))
  tab.finger_down(css(".moons"), x - list.x, y - list.y, finger: finger)
}

fn swipe_to(tab: BrowserTab, x: F64, y: F64, finger: Int = 1) {
  tab.finger_move(css("canvas"), x, y, finger: finger)
}

test "a swipe up from Pan's orbit or mass slider only scrolls the list" {
  set_time_limit(48m)
  tab = open_on_phone()
  x = each(259.0, 332.0)
  land(tab, x, 623.0)
  swipe_to(tab, x, 557.0)
  tab.finger_up()
  expect more(tab) == ["1 more above"] and listed_moons(tab) == untouched_sky
}

test "a finger sets a slider by dragging its knob sideways, or by a tap" {
  set_time_limit(48m)
  tab = open_on_phone()
  expect not labels(tab).has("Pan 2:1")
  slider = tab.bounding_box("Orbit of Pan")
  knob = slider.x + 8.0 + (slider.width - 16.0) * 92.0 / 380.0
  land(tab, knob, 623.0)
  swipe_to(tab, knob + 40.0, 623.0)

  // The gaps follow before the finger lifts.
  expect labels(tab).has("Pan 2:1")
  tab.finger_up()
  dragged = listed_moons(tab)
  orbit = tab.value("Orbit of Pan").to_int() else never
  expect orbit > 350 and dragged == "Mimas 432 3, Pan {orbit} 2, Janus 400 2"

  // A press that's long is no click to the browser.
  for (x, delay, expected) in [(2.0, 0ms, 140), (slider.width - 2.0, 1500ms, 520)] {
    land(tab, slider.x + x, 623.0)
    wait(delay)
    tab.finger_up()
    expect listed_moons(tab) == "Mimas 432 3, Pan {expected} 2, Janus 400 2"
  }
}

// Each is where a finger goes from where it landed, in pixels along the slider and up the list.
const swipes: List<List<(F64, F64)>> = [
  [(0.0, 66.0)],
  [(10.0, 0.0), (10.0, 66.0)],
  [(45.0, 66.0)],
  [(-63.0, 66.0)],
  [(0.0, 30.0), (-70.0, 66.0)],
]

test "no swipe that scrolls the list changes a moon, wherever it begins and however it goes" {
  set_time_limit(48m)
  tab = open_on_phone()
  before = labels(tab)
  rows = tab.bounding_box(css(".rows"))

  // These are on a name, at both ends of an orbit's slider and on a mass's.
  for x in [90.0, 165.0, 270.0, 332.0] {
    for swipe in swipes {
      for (up, hidden) in [(-1.0, "1 more above"), (1.0, "1 more below")] {
        y = rows.y + if up < 0.0 { 54.0 } else { 22.0 }
        land(tab, x, y)
        expect labels(tab) == before
        for (along, ahead) in swipe {
          swipe_to(tab, x + along, y + ahead * up)
          expect labels(tab) == before
        }

        tab.finger_up()
        expect more(tab) == [hidden] and listed_moons(tab) == untouched_sky
      }
    }
  }
}

test "a finger that joins a swipe or is interrupted sets no slider, and the keys still do" {
  set_time_limit(48m)
  tab = open_on_phone()
  land(tab, 259.0, 623.0)
  tab.cancel_touch()
  expect listed_moons(tab) == untouched_sky

  land(tab, 90.0, 623.0)
  swipe_to(tab, 90.0, 557.0)
  land(tab, 259.0, 590.0, finger: 2)
  tab.finger_up(finger: 2)
  tab.finger_up()
  expect more(tab) == ["1 more above"] and listed_moons(tab) == untouched_sky

  tab.press_in("Orbit of Pan", "right")
  expect listed_moons(tab) == "Mimas 432 3, Pan 233 2, Janus 400 2"
}
