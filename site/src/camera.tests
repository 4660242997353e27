import ./grid { outer_radius }

test "a place in the plane is found again from its pixel" {
  camera = Camera.framing(vec2(960, 600))
  place = polar(300, 0.3)
  found = camera.unproject(camera.from_window(camera.to_window(camera.project(place))))
  expect (found - place).length() < 0.01 and angle_of(found).is_near(0.3, 0.0001)
}

test "the whole ring fits in any window" {
  window = each(vec2(960, 600), vec2(390, 800), vec2(700, 700), vec2(2000, 400))
  camera = Camera.framing(window, squash: each(0.5, 1.0))
  pixel = camera.to_window(camera.project(polar(outer_radius, F32(each(0..16)) / 16)))
  expect 0 < pixel.x < window.x and 0 < pixel.y < window.y
}
