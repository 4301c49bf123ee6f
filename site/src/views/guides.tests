import test_tabs { css }
import ../pages { hall, open_with, tag }
import ../rules/ticks { mm }

with test_tabs

test "the selected court shows its distances from the walls, and its clear space" {
  tab = open_with([Court { ..hall, left: mm(3000), top: mm(1500) }, tag])
  tab.click("Hall")
  expect tab.texts(css(".dimensions text")) == ["3 m", "20 m", "11 m", "1.5 m", "10 m", "12.5 m"]
  space = ["x", "y", "width", "height"].filter_map(
    name => tab.attribute(css("#floor .clear-space"), name)
  )
  expect space == ["1000", "500", "24000", "12000"]
}

test "the selected court shows the lines that it borrows" {
  tab = open_with([hall, Court { ..tag, left: mm(14_000) }])
  tab.click("Tag")
  expect tab.attribute(css(".borrowed"), "d") == "M22000 8000L22000 12000"
}
