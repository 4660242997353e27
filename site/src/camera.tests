import ./grid { outer_radius }

test "a place in the plane is found again from its pixel" {
  camera = Viewpoint { focus: vec2(40, -9), zoom: 2 }.camera(vec2(960, 600))
  place = polar(300, 0.3)
  found = camera.unproject(camera.from_window(camera.to_window(camera.project(place))))
  expect (found - place).length() < 0.01 and angle_of(found).is_near(0.3, 0.0001)
}

test "the whole ring fits in any window" {
  window = each(vec2(960, 600), vec2(390, 800), vec2(700, 700), vec2(2000, 400))
  camera = Viewpoint { squash: each(0.5, 1.0) }.camera(window)
  pixel = camera.to_window(camera.project(polar(outer_radius, F32(each(0..16)) / 16)))
  expect 0 < pixel.x < window.x and 0 < pixel.y < window.y
}

test "zooming keeps the point under the pointer, and zooming out centers the planet" {
  (window, pointer) = (vec2(960, 600), vec2(700, 250))
  var viewpoint = Viewpoint {}
  before = viewpoint.camera(window).from_window(pointer)
  viewpoint.move(window, pointer, pointer, 100)
  expect viewpoint.zoom == 6
  expect (viewpoint.camera(window).from_window(pointer) - before).length() < 0.01

  viewpoint.move(window, pointer, pointer, 0.001)
  expect viewpoint.camera(window).center == window / 2
}
