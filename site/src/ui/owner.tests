test "a press shuts out the keys and every other pointer, until it lifts" {
  pressed = Owner.nobody.after_press(7, 1)
  expect pressed.admits_pointer(7) and not pressed.admits_pointer(8) and not pressed.admits_keys()
  expect pressed.after_lift(8, 1) == pressed
  lifted = pressed.after_lift(7, 0)
  expect lifted.admits_pointer(8) and lifted.admits_keys()
}

test "the space bar shuts out every pointer, until one is pressed" {
  held = Owner.space_bar
  expect held.admits_keys() and not held.admits_pointer(7) and held.after_lift(7, 0) == held
  expect held.after_press(7, 1) == :pointer(7)
}

test "nobody steers during a pinch, and the keys wait until its last finger has lifted" {
  (lifts_first, lifts_last, between) = each((8, 7, Owner.pointer(7)), (7, 8, Owner.left_over))
  pinch = Owner.nobody.after_press(7, 1).after_press(8, 2).after_press(9, 3).after_lift(9, 2)
  expect not pinch.admits_pointer(7) and not pinch.admits_pointer(8) and not pinch.admits_keys()
  expect pinch.after_lift(lifts_first, 1) == between
  expect between.admits_pointer(lifts_last) and not between.admits_keys()
  expect between.after_lift(lifts_last, 0) == :nobody
}
