import test_tabs { css, open_tab }
import ../pages { enter, hall, open_with, tag }
import ../rules/ticks { mm }

with test_tabs

const groups = css(".group")

test "the example's groups are listed with the largest first" {
  expect open_tab("/").texts(groups) == [
    "3 at once Volleyball, Badminton, Badminton 2",
    "On its own Basketball",
    "On its own Futsal",
  ]
}

test "two courts are listed together only while neither enters the other's clear space" {
  tab = open_with([hall, Court { ..tag, left: mm(24_000) }])
  expect tab.texts(groups) == ["2 at once Hall, Tag"]
  tab.click("Tag")
  enter(tab, "From left wall", "23.999")
  expect tab.texts(groups) == ["On its own Hall", "On its own Tag"]
  tab.click("Undo")
  enter(tab, "Clear space at ends", "2.001")
  expect tab.texts(groups) == ["On its own Hall", "On its own Tag"]
}

test "a court that runs off the floor isn't listed" {
  expect open_with([Court { ..tag, left: mm(26_001) }, hall]).texts(groups) == ["On its own Hall"]
}

test "a group's picture has each court over its clear space" {
  tab = open_with([hall])
  widths = [1, 2, 3].filter_map(n => tab.attribute(css(".group rect:nth-of-type({n})"), "width"))
  expect widths == ["34000", "24000", "20000"]
}
