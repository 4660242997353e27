import test_tabs { css, wait }
import ../viewer { brightness_across, look, open_world }

with test_tabs

test "a removed moon's labels go at once, and its gap fills slowly" {
  set_time_limit(48m)
  tab = open_world()
  tab.click("Remove Mimas")
  tab.click("Remove Pan")
  look(tab)
  expect tab.count(css(".labels li")) == 0 and tab.is_visible("Nothing holds the gaps open.")
  expect brightness_across(tab, 271.5, 0.5, step: 0.25) < 50

  wait(15s)
  look(tab)
  expect brightness_across(tab, 271.5, 0.5, step: 0.25) > 100
}

test "moons are added, moved and weighed from the list" {
  set_time_limit(48m)
  tab = open_world()
  tab.click("Remove Pan")
  tab.type("Orbit of Mimas", "520")
  tab.type("Mass of Mimas", "5")
  wait(100ms)
  expect tab.texts(css(".labels li")) == ["Mimas 3:1", "Mimas 2:1"]
  expect (tab.value("Orbit of Mimas"), tab.value("Mass of Mimas")) == ("520", "5")

  for _ in 0..5 {
    tab.click("Add moon")
    wait(100ms)
  }

  expect tab.texts(css(".moon b")) == ["Mimas", "Janus", "Pan", "Atlas", "Rhea", "Dione"]
  expect tab.is_disabled("Add moon")
}

test "a moon that's removed while the GPU is away leaves the list and the labels at once" {
  set_time_limit(48m)
  tab = open_world()
  tab.lose_gpu(missing_for: 5s)
  wait(100ms)
  tab.click("Remove Pan")
  wait(200ms)
  expect tab.texts(css(".moon b")) == ["Mimas"] and not tab.screen().contains("Pan")
}

test "each control shows its effect in the same way, with or without the GPU" {
  set_time_limit(48m)
  tab = open_world()
  if each(false, true) { tab.lose_gpu(missing_for: 5s) }
  wait(100ms)
  for (button, names) in [
    ("Add moon", "Mimas Pan Janus"),
    ("Remove Mimas", "Pan Janus"),
    ("Start over", "Mimas Pan"),
  ] {
    tab.click(button)
    wait(200ms)
    expect tab.texts(css(".moon b")).join(" ") == names
  }

  tab.click("Start with no ice")
  wait(400ms)
  expect tab.texts(css(".accounts .total dd")) == ["0"]
}
