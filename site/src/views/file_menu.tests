import test_tabs { css }
import ../pages { hall, open_with, tag }

with test_tabs

const names = css(".layer-name")
const chooser = css("input[type=file]")

test "a downloaded plan opens again, and a new plan can be undone" {
  tab = open_with([hall, tag])
  tab.click("Download the plan")
  tab.click("New plan")
  tab.click("Start with a bare floor")
  expect tab.count(names) == 0
  tab.click("Undo")
  expect tab.count(names) == 2
  tab.click("New plan")
  tab.click("Start from the example")
  expect tab.count(names) == 5

  files = tab.downloads()
  expect files.map(file => file.name) == ["Main gym.json"]
  tab.add_file("gym.json", "application/json", files[0].body)
  tab.type(chooser, "gym.json")
  expect tab.texts(names) == ["Hall", "Tag"]
}

test "a file that isn't a plan changes nothing" {
  tab = open_with([hall])
  tab.add_file("notes.json", "application/json", `{"name": "Notes"}`)
  tab.type(chooser, "notes.json")
  expect tab.is_visible("That file isn't a plan from this page, so nothing was changed.")
  expect tab.texts(names) == ["Hall"]
}
