import test_tabs { css }
import ../pages { enter, hall, open_with }

test "the gym's name and size reach the sheet, with the warning that they cause" with test_tabs {
  tab = open_with([hall])
  enter(tab, "Gym name", "Annex")
  enter(tab, "Floor length", "30")
  enter(tab, "Floor width", "12.5")
  tab.click("Painter's sheet")
  expect tab.texts(css(".sheet hgroup > *"))
    == ["Annex", "Painter's sheet for a floor of 30 × 12.5 m, with 1 court"]
  expect tab.texts(css(".unresolved li"))
    == ["Hall is too near a wall. Its clear space is 0.5 m short at the bottom wall."]
}
