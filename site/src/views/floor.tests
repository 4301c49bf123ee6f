import test_tabs { css, open_tab }
import ../pages { drawn, hall, open_with, pull, saved, saved_fixture, tag }
import ../rules/fixture { curtain, pillar }
import ../rules/samples { box, placed }
import ../rules/ticks { mm }
import ../rules/court { Court }

with test_tabs

const floor = css("#floor")
const unmoved = (10_000, 8000, 8000, 6000)

// This drag takes Tag to within 10 cm of Hall's top left corner.
const on_tag = (14_000.0, 10_000.0)
const near_corner = (6100.0, 4100.0)

test "a dragged court snaps as it goes, and the drag is one step to undo" {
  tab = open_with([hall, tag])
  pull(tab, on_tag, (9000.0, 9000.0))
  tab.point_at(floor, near_corner.0, near_corner.1)
  expect drawn(tab, tag) == "M2050 8000L10025 8000M10000 2050L10000 8025"
  tab.pointer_up()
  expect saved(tab, "Tag") == (2000, 2000, 8000, 6000)
  tab.click("Undo")
  expect saved(tab, "Tag") == unmoved and tab.is_disabled("Undo")
}

test "a court stretches to share a second line, and not if it's only dragged past" {
  var wide = tag
  wide.width.size = mm(9850)
  tab = open_with([hall, wide])
  pull(tab, on_tag, near_corner)
  tab.point_at(floor, 6100.0, 14_100.0)
  tab.pointer_up()
  expect saved(tab, "Tag") == (2100, 12_000, 8000, 9850)
  pull(tab, (6100.0, 14_100.0), near_corner)
  tab.pointer_up()
  expect saved(tab, "Tag") == (2000, 2000, 8000, 10_000)
}

test "a click selects a court without snapping it, and one on bare floor selects none" {
  tab = open_with([hall, Court { ..tag, left: mm(13_900) }])
  pull(tab, (15_000.0, 10_000.0), (15_050.0, 10_000.0))
  tab.pointer_up()
  expect tab.texts(css(".tag.selected")) == ["Tag"] and tab.is_disabled("Undo")
  pull(tab, (30_000.0, 20_000.0), (30_000.0, 20_000.0))
  tab.pointer_up()
  expect tab.count(css(".tag.selected")) == 0
}

test "a locked court stays put, even if it's dragged by its name" {
  tab = open_with([hall, tag])
  tab.click("Lock Tag")
  tab.drag(css(".tag", text: "Tag"), css(".tag", text: "Hall"))
  expect saved(tab, "Tag") == unmoved
}

test "what another tab does during a drag isn't lost by the drop" {
  tab = open_with([hall, tag])
  other = open_tab("/")
  pull(tab, on_tag, near_corner)
  locked = each("Hall", "Tag")
  other.click("Lock {locked}")
  tab.pointer_up()
  expect saved(other, "Tag") == if locked == "Tag" { unmoved } else { (2000, 2000, 8000, 6000) }
  expect [tab, other].all(it => it.attribute("Lock {locked}", "aria-pressed") == "true")
}

test "a finger drags a court" {
  tab = open_with([hall, tag])
  tab.finger_down(floor, on_tag.0, on_tag.1)
  tab.finger_move(floor, near_corner.0, near_corner.1)
  tab.finger_up()
  expect saved(tab, "Tag") == (2000, 2000, 8000, 6000)
}

test "a finger slides a court just as the mouse does, in any direction and on any screen" {
  set_time_limit(120s)
  tab = open_with([hall, tag])
  tab.click("Snap on drag")
  for (width, height) in [(1440, 900), (390, 800)] {
    tab.resize(width, height)
    for to in [(22_000.0, 10_000.0), (14_000.0, 18_000.0), (8000.0, 4000.0)] {
      pull(tab, on_tag, to)
      tab.pointer_up()
      by_mouse = saved(tab, "Tag")
      tab.click("Undo")
      tab.finger_down(floor, on_tag.0, on_tag.1)
      tab.finger_move(floor, to.0, to.1)
      tab.finger_up()
      expect saved(tab, "Tag") == by_mouse and by_mouse != unmoved
      tab.click("Undo")
    }
  }
}

test "a second finger calls off a drag, and a canceled touch leaves no trace" {
  tab = open_with([hall, tag])
  before = drawn(tab, tag)
  tab.finger_down(floor, on_tag.0, on_tag.1)
  tab.finger_move(floor, near_corner.0, near_corner.1)
  tab.cancel_touch()
  expect drawn(tab, tag) == before

  tab.finger_down(floor, on_tag.0, on_tag.1)
  tab.finger_down(floor, 20_000.0, 4000.0, finger: 2)
  tab.finger_move(floor, 25_000.0, 9000.0, finger: 2)
  tab.finger_up(finger: 2)
  tab.finger_move(floor, near_corner.0, near_corner.1)
  tab.finger_up()
  expect saved(tab, "Tag") == unmoved
  expect saved(tab, "Hall") == (2000, 2000, 20_000, 10_000)
}

test "zoomed in, only the selected court is dragged" {
  tab = open_with([hall, tag])
  tab.click("Zoom in")
  pull(tab, on_tag, (15_000.0, 10_000.0))
  tab.pointer_up()
  expect tab.is_disabled("Undo")
  tab.click("Tag")
  pull(tab, on_tag, (18_100.0, 14_100.0))
  tab.pointer_up()
  expect saved(tab, "Tag") == (14_100, 12_000, 8000, 6000)
}

test "a fixture on a court is dragged by itself, doesn't snap, and is one step to undo" {
  tab = open_with([hall, tag], [placed(pillar, 13_800, 9800)])
  before = drawn(tab, tag)
  pull(tab, on_tag, (2300.0, 2300.0))
  tab.pointer_up()
  expect saved_fixture(tab, "Pillar") == (2100, 2100, 400, 400) and drawn(tab, tag) == before
  tab.click("Undo")
  expect saved_fixture(tab, "Pillar") == (13_800, 9800, 400, 400) and tab.is_disabled("Undo")
}

test "a thin curtain can be picked up from just beside it, unless it's locked" {
  tab = open_with([], [placed(curtain, 18_500, 0)])
  pull(tab, (18_700.0, 10_000.0), (20_700.0, 10_000.0))
  tab.pointer_up()
  expect saved_fixture(tab, "Curtain") == (20_500, 0, 100, 24_000)
  tab.click("Lock Curtain")
  tab.drag(css(".tag", text: "Curtain"), css(".caption"))
  expect saved_fixture(tab, "Curtain") == (20_500, 0, 100, 24_000)
  expect tab.is_visible("Curtain is locked in place.")
}

test "the floor keeps its size while a drag blocks a court" {
  tab = open_with([hall], [placed(curtain, 30_000, 0)])
  before = tab.bounding_box(css("#frame"))
  pull(tab, (30_050.0, 10_000.0), (10_050.0, 10_000.0))
  expect tab.count(css(".blocked")) == 1 and tab.bounding_box(css("#frame")) == before
}

test "the hint under the floor says what a drag can do" {
  tab = open_with([hall, tag], [placed(pillar, 30_000, 20_000)])
  for (start, hint) in [
    (on_tag, "Hold Alt to slide freely, or press Escape to put it back."),
    ((30_200.0, 20_200.0), "Press Escape to put it back."),
  ] {
    pull(tab, start, near_corner)
    expect tab.is_visible(hint)
    tab.pointer_up()
  }

  tab.click("Zoom in")
  expect tab.is_visible("Drag to look around. Only what's selected slides while you're zoomed in.")
}

test "a press picks up the smaller of two courts, or the selected one if it's under half as large again" {
  (length, picked) = each((11_990, "Box"), (12_010, "Tag"))
  tab = open_with([box(10_000, 8000, length, 6000), tag])
  tab.click("Box")
  pull(tab, on_tag, on_tag)
  tab.pointer_up()
  expect tab.texts(css(".tag.selected")) == [picked]
}
