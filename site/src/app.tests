import test_tabs { css, open_blank_tab, wait }
import ./viewer {
  account, arc, brightness, brightness_across, color, contrast, down_the_planet, look, open_world,
  point, radius_at, stripes,
}

with test_tabs

test "the ring has bands of color, and a dark gap at a moon's 2:1 lane" {
  set_time_limit(48m)
  tab = open_world()
  (rose, amber, aqua) = (color(tab, 184.0, 0.5), color(tab, 243.0, 0.5), color(tab, 338.0, 0.5))
  expect rose.r > rose.b > rose.g and rose.r > 120
  expect amber.r > amber.g > amber.b and amber.r > 120
  expect aqua.b > aqua.r + 30 and aqua.b > 120
  expect brightness(color(tab, 272.5, 0.5)) < 50 and brightness(color(tab, 380.0, 0.5)) < 40
  expect tab.browser_messages().is_empty()
}

test "as README.md shows, a new moon opens a gap in six seconds, which fills once it's removed" {
  set_time_limit(48m)
  tab = open_world()
  (hollow, solid) = (css(".labels li.forming"), css(".labels li:not(.forming)"))
  tab.press("p")
  tab.click("Add moon")
  expect viewer.listed_moons(tab).ends_with("Janus 400 2") and tab.texts(hollow).has("Janus 2:1")
  tab.press("p")
  wait(6s)
  look(tab)
  expect tab.texts(solid).has("Janus 2:1") and brightness(color(tab, 251.5, 0.5)) < 50

  tab.click("Remove Janus")
  wait(100ms)
  expect tab.count(css(".labels li", showing: "Janus")) == 0
  wait(15s)
  look(tab)
  expect brightness(color(tab, 251.5, 0.5)) > 100
}

test "a browser with no GPU is told why there's no picture" {
  tab = open_blank_tab()
  tab.visit("/")
  wait(100ms)
  expect tab.is_visible("This page needs WebGPU.")
  wait(10s)
  expect tab.texts(css(".no-gpu")) == ["This page needs WebGPU."]
}

test "the ring casts a striped shadow on the planet, and the planet shades and hides the ring" {
  set_time_limit(48m)
  tab = open_world()
  wait(5s)
  look(tab)
  line = down_the_planet(tab)
  expect line[0] > 150 and line[99] > 150 and line.count(level => level < 75) > 40
  expect stripes(line) >= 2

  // The sun is in front and to the left.
  expect brightness_across(tab, 285.0, 0.15) < 70 and brightness_across(tab, 285.0, 0.35) > 130

  // The rose band passes behind the planet's blue pole, and in front of its south.
  (behind, in_front) = (color(tab, 184.0, 0.25), color(tab, 184.0, 0.75))
  expect behind.b > behind.r - 10 and in_front.r > in_front.g + 30
}

test "moons are drawn in their colors, and go counterclockwise at their own speeds" {
  set_time_limit(48m)
  tab = open_world()
  expect brightness(color(tab, 432.0, 0.99)) > 130 and brightness(color(tab, 432.0, 0.085)) < 70

  // Mimas takes 52.6 seconds to go around, and Pan 20.7.
  wait(4.8s)
  look(tab)
  (mimas, pan) = (color(tab, 432.0, 0.085), color(tab, 232.0, 0.012))
  expect mimas.r > 150 and mimas.r > mimas.b + 20 and brightness(color(tab, 432.0, 0.99)) < 110
  expect pan.g > 150 and pan.g > pan.r
}

test "poured ice shows under the pointer, and is carried off along its lane" {
  set_time_limit(48m)
  tab = open_world()
  point(tab, 250.0, 0.5)
  tab.pointer_down()
  wait(1s)
  tab.pointer_up()
  wait(2s)
  look(tab)

  // This lane is amber, and takes 23 seconds to go around.
  (streak, behind) = (color(tab, 250.0, 0.615), color(tab, 250.0, 0.5))
  expect streak.b > streak.r + 20 and behind.r > behind.b + 20
}

test "dragging a moon into the ring opens a gap there, and its old gap fills" {
  set_time_limit(48m)
  tab = open_world()
  point(tab, 432.0, 0.99)
  tab.pointer_down()
  point(tab, 300.0, 0.9)
  wait(20s)
  look(tab)

  // The middle of the new gap has the line of the moon's orbit in it.
  expect brightness(color(tab, 305.0, 0.5)) < 50 and brightness(color(tab, 272.5, 0.5)) > 100
}

test "the wheel zooms in" {
  set_time_limit(48m)
  tab = open_world()
  tab.scroll_by(css("canvas"), 0.0, -400.0)
  look(tab)
  expect brightness(color(tab, 380.0, 0.5)) > 100
}

test "the pointer reaches the ring through the heading" {
  set_time_limit(48m)
  tab = open_world()
  tab.click("Start with no ice")
  tab.resize(568, 320)
  tab.scroll_by(css("canvas"), 0.0, -100.0)
  tab.click("View from above")
  wait(1s)
  hint = tab.bounding_box(css(".title p"))
  tab.point_at(css("canvas"), hint.x + 150.0, hint.y + 10.0)
  tab.pointer_down()
  expect account(tab).poured > 0
}

test "each gap is labeled where it is, and a moon that's dropped on the planet takes its labels" {
  set_time_limit(48m)
  tab = open_world()
  mimases: List<Text> = ["Mimas 3:1", "Mimas 2:1", "Mimas 5:3", "Mimas 3:2"]
  pans: List<Text> = ["Pan 5:3", "Pan 3:2", "Pan 4:3", "Pan 1:1", "Pan 3:4", "Pan 2:3"]
  expect tab.texts(css(".labels li")) == mimases + pans

  // The label's dot is four pixels from its end.
  label = tab.bounding_box(css(".labels li", text: "Mimas 2:1"))
  expect radius_at(label.x + 4.0, label.y + label.height / 2.0).is_near(272.5, 2.0)

  point(tab, 432.0, 0.99)
  tab.pointer_down()
  point(tab, 0.0, 0.0)
  tab.pointer_up()
  wait(100ms)
  expect tab.texts(css(".labels li")) == pans
}

test "pointing at a moon traces its lanes, and pointing at the ring shows where ice would land" {
  set_time_limit(48m)
  tab = open_world()
  wait(3s)
  look(tab)
  expect brightness_across(tab, 271.5, 0.5, step: 0.25) < 45

  point(tab, 432.0, 0.05)
  look(tab)
  expect brightness_across(tab, 271.5, 0.5, step: 0.25) > 80

  point(tab, 285.5, 0.0)
  look(tab)
  expect brightness_across(tab, 271.5, 0.0, step: 0.25) > 80
}

test "a comet flies in, and leaves a streak of its ice" {
  set_time_limit(48m)
  tab = open_world()
  wait(8.6s)
  look(tab)
  expect arc(tab, 445.0, 0.46, 0.49).any(spark => spark.r > 200 and spark.r > spark.g + 30)

  wait(5s)
  look(tab)
  expect arc(tab, 306.0, 0.68, 0.78).count(ice => ice.r > ice.g + 40) > 12
}

test "sparks stream off the ring's edge, and shower down where ice is poured" {
  set_time_limit(48m)
  tab = open_world()
  expect arc(tab, 358.0, 0.31, 0.37).count(spark => spark.g > 70) <= 2

  (x, y) = viewer.pixel(348.0, 0.3)
  tab.point_at(css("canvas"), x, y)
  tab.pointer_down()
  wait(3s)
  look(tab)
  expect arc(tab, 358.0, 0.31, 0.37).count(spark => spark.g > 70) > 10
  shower = List.filled_by(30, k => tab.color_at(css("canvas"), x, y - 35.0 - F64(k)))
  expect shower.count(spark => spark.b > 150) > 10
}

test "a moon in the ring leaves a wake of bright and dark crests beside its gap" {
  set_time_limit(48m)
  tab = open_world()
  wait(14s)
  look(tab)

  // Pan is at 0.45 by now. The lanes outside its orbit are slower, so their wake trails behind it.
  (trailing, leading) = (arc(tab, 243.0, 0.28, 0.43), arc(tab, 248.0, 0.7, 0.85))
  expect contrast(trailing) > 70 and contrast(leading) < contrast(trailing) * 2 / 3
}

test "the world is kept while the GPU is away, and is drawn again when it's back" {
  set_time_limit(48m)
  tab = open_world()
  tab.click("Remove Pan")
  tab.lose_gpu(missing_for: 1s)
  wait(6s)
  look(tab)
  expect tab.texts(css(".moon b")) == ["Mimas"] and brightness_across(tab, 285.0, 0.5) > 100
}

const waiting_words = "Waiting for the graphics to come back. Your ring is safe."

test "while the GPU is away for long, the page says that the ring is safe, and it is" {
  set_time_limit(48m)
  tab = open_world()
  tab.press("p")
  tab.type("Orbit of Pan", "250")
  wait(400ms)
  before = tab.screen()
  tab.lose_gpu(missing_for: 8s)
  wait(3s)
  expect tab.texts(css(".no-gpu")) == [waiting_words]
  wait(8s)
  expect tab.screen() == before
}

test "a page that has drawn never says that it needs WebGPU, however long or often that goes" {
  set_time_limit(48m)
  tab = open_world()
  tab.press("p")
  for absence in [1s, 2s, 5s, 30s] {
    tab.lose_gpu(missing_for: absence)
    for _ in 0..(absence + 3s).ms() / 500 {
      wait(500ms)
      expect tab.texts(css(".no-gpu")) == if tab.is_visible("Pause") { [] } else { [waiting_words] }
    }

    expect tab.count(css(".labels li")) == 10
  }
}

test "a press that ends while the GPU is away pours no more, and a moon can be removed meanwhile" {
  set_time_limit(48m)
  tab = open_world()
  tab.click("Start with no ice")
  point(tab, 250.0, 0.5)
  tab.pointer_down()
  wait(200ms)
  tab.lose_gpu(missing_for: 1s)
  wait(300ms)
  tab.pointer_up()
  tab.press_in("Remove Pan", "enter")
  wait(3s)
  poured = account(tab).poured
  wait(1s)
  expect account(tab).poured == poured and poured > 0
  expect tab.texts(css(".moon b")) == ["Mimas"]
}

test "on a phone the controls fit, and a pinch zooms without placing a moon" {
  set_time_limit(48m)
  tab = open_blank_tab()
  tab.add_gpu()
  tab.add_touch_screen()
  tab.resize(360, 740)
  tab.set_frame_rate(10)
  tab.set_gpu_drawing(false)
  tab.visit("/")
  look(tab)
  panels = tab.bounding_boxes(css(".panel"))
  expect panels.size == 3
  for k, panel in panels {
    expect panel.x >= 0.0 and panel.x + panel.width <= 360.0 and panel.y + panel.height <= 740.0
    expect not panels[..k].any(other => other.overlaps(panel))
  }

  canvas = css("canvas")
  sky = tab.color_at(canvas, 330.0, 450.0)
  expect sky.b > sky.r and brightness(sky) < 50
  tab.finger_down(canvas, 60.0, 320.0)
  tab.finger_down(canvas, 200.0, 390.0, finger: 2)
  tab.finger_move(canvas, 350.0, 465.0, finger: 2)
  tab.finger_up(finger: 2)
  tab.finger_up()
  look(tab)
  planet = tab.color_at(canvas, 330.0, 450.0)
  expect planet.r > planet.b + 25
  expect tab.texts(css(".moon b")) == ["Mimas", "Pan"]
}

test "the toolbar stays in the window when a phone is turned on its side" {
  set_time_limit(48m)
  tab = open_world(has_touch_screen: true)
  tab.click("Add moon")
  tab.resize(568, 320)
  wait(200ms)
  tools = tab.bounding_box(css(".tools"))
  expect tools.y + tools.height <= 320.0
}

test "with a full sky, the panels fit in windows of every shape, and keep clear of each other" {
  set_time_limit(48m)
  tab = open_world(has_touch_screen: true)
  viewer.fill_sky(tab)
  for width in [320, 568, 667, 760, 761, 844, 1280] {
    for height in [320, 360, 500, 501, 740] {
      // No phone is this small both ways.
      if width < 568 and height < 500 { continue }
      tab.resize(width, height)
      boxes = tab.bounding_boxes(css(".panel, .title"))
      for k, box in boxes {
        expect box.x >= 0.0 and box.x + box.width <= F64(width)
        expect box.y >= 0.0 and box.y + box.height <= F64(height)
        expect not boxes[..k].any(other => other.overlaps(box))
      }
    }
  }
}
