// An item is a court or a fixture. Either has a name and a place on the floor, and is added, moved,
// locked and removed in the same way. Where the two differ, the code has a `match`.
import ./court { Court }
import ./fixture { Fixture }
import ./geometry { Point, Rectangle }

pub type Item = court(Court) | fixture(Fixture)

pub fn Item.id(self) -> Int {
  match self {
    :court(it) => it.id
    :fixture(it) => it.id
  }
}

pub fn Item.name(self) -> Text {
  match self {
    :court(it) => it.name
    :fixture(it) => it.name
  }
}

pub fn Item.is_locked(self) -> Bool {
  match self {
    :court(it) => it.is_locked
    :fixture(it) => it.is_locked
  }
}

pub fn Item.bounds(self) -> Rectangle {
  match self {
    :court(it) => it.bounds()
    :fixture(it) => it.bounds()
  }
}

// Its top left corner.
pub fn Item.place(self) -> Point { Point { x: @bounds().x.from, y: @bounds().y.from } }

pub fn Item.labeled(self, id: Int, name: Str) -> Item {
  match self {
    :court(it) => :court(Court { ..it, id, name })
    :fixture(it) => :fixture(Fixture { ..it, id, name })
  }
}

pub fn Item.with_lock(self, is_locked: Bool) -> Item {
  match self {
    :court(it) => :court(Court { ..it, is_locked })
    :fixture(it) => :fixture(Fixture { ..it, is_locked })
  }
}

pub fn Item.moved_to(self, left: Int, top: Int) -> Item {
  match self {
    :court(it) => :court(it.moved_to(left, top))
    :fixture(it) => :fixture(it.moved_to(left, top))
  }
}

pub fn Item.turned(self) -> Item {
  match self {
    :court(it) => :court(it.turned())
    :fixture(it) => :fixture(it.turned())
  }
}
