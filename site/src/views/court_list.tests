import test_tabs { css, open_tab, role }
import ../pages { add_court, drawn, hall, open_with, tag }

with test_tabs

const names = css(".layer-name")

test "an added court is saved, and can be undone and redone" {
  tab = open_with([])
  expect tab.is_visible("The floor is bare. Add a court to begin.") and tab.is_disabled("Undo")
  for _ in 0..2 { add_court(tab, "Badminton") }
  expect tab.texts(css(".layer small")) == ["13.4 × 6.1 m", "13.4 × 6.1 m"]
  tab.click("Undo")
  expect tab.texts(names) == ["Badminton"]
  tab.click("Redo")
  tab.reload()
  expect tab.texts(names) == ["Badminton", "Badminton 2"]
}

test "ranking a court higher makes the other one break" {
  tab = open_with([hall, tag])
  tab.press_in("Move Tag", "space")
  tab.press("up")
  tab.press("space")
  expect tab.texts(names) == ["Tag", "Hall"]
  expect drawn(tab, tag)?.contains("M10000 7975L10000 14025") == true
  expect drawn(tab, hall)?.contains("L9950 12000M10050 12000L17950 12000M18050 12000") == true
}

test "undo doesn't erase another tab's work" {
  tab = open_with([hall, tag])
  tab.click("Lock Hall")
  expect tab.is_enabled("Undo")
  open_tab("/").click("Lock Tag")
  expect tab.is_disabled("Undo") and tab.attribute("Lock Tag", "aria-pressed") == "true"
}

test "a full floor says why nothing can be added" {
  tab = open_with(List.filled(most_courts, tag))
  expect tab.is_disabled("Add court") and tab.is_visible("A floor can have up to 20 courts.")
}
