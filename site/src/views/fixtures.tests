import test_tabs { css }
import ../pages { drawn, hall, open_with, tag }
import ../rules/fixture { bleachers, curtain, pillar, stage }
import ../rules/samples { placed }

with test_tabs

test "each fixture is drawn in its state and named, under lines that it doesn't change" {
  bare = drawn(open_with([hall, tag]), tag)
  tab = open_with(
    [hall, tag],
    [
      placed(stage, 9000, 7000),
      placed(bleachers, 7000, 0),
      Fixture { ..placed(bleachers, 7000, 22_400), state: :put_away },
    ],
  )
  for (state, place) in [
    ("permanent", "9000 7000 5000 10000"),
    ("out", "7000 0 20000 1600"),
    ("put_away", "7000 22400 20000 1600"),
  ] {
    shape = css("#floor > .fixture[class*='{state}']")
    expect ["x", "y", "width", "height"].filter_map(it => tab.attribute(shape, it)).join(" ")
      == place
  }

  expect tab.texts(css(".tag")).sorted() == ["Bleachers", "Bleachers 2", "Hall", "Stage", "Tag"]
  expect drawn(tab, tag) == bare and tab.count(css("#floor > .paintwork ~ .fixture")) == 0
}

test "a selected fixture shows its distances from the walls" {
  tab = open_with([], [placed(pillar, 12_000, 10_000)])
  tab.click(css(".tag", text: "Pillar"))
  expect tab.texts(css(".tag.selected")) == ["Pillar"]
  expect tab.texts(css(".dimensions text"))
    == ["12 m", "0.4 m", "21.6 m", "10 m", "0.4 m", "13.6 m"]
}

test "the name of a fixture that passes a wall stays in view" {
  tab = open_with([], [placed(stage, -4000, -4000), placed(pillar, 33_800, 30_000), curtain])
  frame = tab.bounding_box(css("#frame"))
  for name in ["Stage", "Pillar", "Curtain"] {
    box = tab.bounding_box(css(".tag text", text: name))
    expect frame.x <= box.x and box.x + box.width <= frame.x + frame.width
    expect frame.y <= box.y and box.y + box.height <= frame.y + frame.height
  }
}

test "an outline stays a pixel wide when the floor is zoomed in, so it isn't taken for paint" {
  tab = open_with([], [Fixture { ..stage, state: :put_away }])
  shape = css("#floor > .fixture")
  before = tab.attribute(shape, "stroke-width")?.to_float() else panic("no outline")
  tab.click("Zoom in")
  after = tab.attribute(shape, "stroke-width")?.to_float() else panic("no outline")
  expect after < before and tab.attribute(shape, "stroke-dasharray") == "{after * 3.0}"
}
