import test_tabs { css, open_tab }
import ../pages { hall, open_file, open_with, tag }

with test_tabs

const names = css(".layer-name")

test "a downloaded plan opens again, and a new plan can be undone" {
  tab = open_with([hall, tag])
  tab.click("Download the plan")
  tab.click("New plan")
  tab.click("Start with a bare floor")
  expect tab.count(names) == 0
  tab.click("Undo")
  expect tab.count(names) == 2
  tab.click("New plan")
  tab.click("Start from the example")
  expect tab.count(names) == 5

  files = tab.downloads()
  expect files.map(file => file.name) == ["Main gym.json"]
  open_file(tab, files[0].body)
  expect tab.texts(names) == ["Hall", "Tag"]
}

test "a file that isn't a plan changes nothing" {
  tab = open_with([hall])
  open_file(tab, `{"name": "Notes"}`)
  expect tab.is_visible("That file isn't a plan from this page, so nothing was changed.")
  expect tab.texts(names) == ["Hall"]
}

test "a new plan says whether anything changed, and keeps the units" {
  tab = open_tab("/")
  for control in ["New plan", "Start from the example"] { tab.click(control) }
  expect tab.is_visible("That plan is already open.") and tab.is_disabled("Undo")
  tab.type("Units", "Feet and inches")
  for control in ["New plan", "Start with a bare floor"] { tab.click(control) }
  expect tab.is_visible("Opened Main gym. Undo brings back the plan that you had.")
  expect tab.value("Floor length") == "111' 6 9/16\""
  expect tab.is_visible("No line crosses another court's.")
}
