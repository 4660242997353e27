// Who has the gesture on the picture, and so who may steer it or end it.

// `first` is the pointer that a pinch began with, until that lifts. If it's the last to lift, it's
// the owner again meanwhile, and if another is, that's `left_over`. Neither has a press any more.
pub type Owner = nobody | space_bar | pointer(id: Int) | pinch(first: Int?) | left_over

pub var current: Owner = :nobody

pub fn give_to(owner: Owner) { @current = owner }

pub fn Owner.admits_pointer(self, id: Int) -> Bool {
  self is :nobody | :left_over or self == :pointer(id)
}

pub fn Owner.admits_keys(self) -> Bool { self is :nobody | :space_bar }

// In these two, `down` is how many pointers are then pressed on the picture.
pub fn Owner.after_press(self, id: Int, down: Size) -> Owner {
  if down == 1 { :pointer(id) } else { :pinch(@first()) }
}

pub fn Owner.after_lift(self, id: Int, down: Size) -> Owner {
  first = if @first() == id { none } else { @first() }
  match (down, first) {
    (0, _) => if self is :space_bar { :space_bar } else { :nobody }
    (1, some(remaining)) => :pointer(remaining)
    (1, none) => :left_over
    else => :pinch(first)
  }
}

fn Owner.first(self) -> Int? {
  match self {
    :pointer(id) => id
    :pinch(first) => first
    else => none
  }
}
