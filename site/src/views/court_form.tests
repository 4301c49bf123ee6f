import test_tabs { css, wait }
import ../pages { drawn, enter, hall, open_with, pull, saved, tag }
import ../rules/sports
import ../rules/ticks { mm }

with test_tabs

const problems = css(".field [role=alert]")

test "each field changes the court" {
  tab = open_with([hall, tag])
  tab.click("Tag")
  entries = [
    ("Name", " Dodgeball "),
    ("Length", "9"),
    ("Width", "700 cm"),
    ("From left wall", "24"),
    ("From top wall", "3"),
    ("Clear space at ends", "1"),
    ("Clear space at sides", "2"),
    ("Line width", "80"),
  ]
  for (field, text) in entries { enter(tab, field, text) }
  tab.click("Blue")
  expect saved(tab, "Dodgeball") == (24_000, 3000, 9000, 7000)
  expect drawn(tab, Court { ..tag, color: :blue })?.starts_with("M23960 3000L33040 3000") == true
  expect ["x", "y"].filter_map(name => tab.attribute(css("#floor .clear-space"), name))
    == ["23000", "1000"]
}

test "a size outside the range is refused, and a new limit carries the size along" {
  tab = open_with([hall, tag])
  tab.click("Tag")
  enter(tab, "Width", "10.001")
  expect tab.texts(problems) == ["Enter from 5 m to 10 m."] and tab.is_disabled("Undo")
  enter(tab, "Min width", "7")
  expect tab.value("Width") == "7 m" and tab.count(problems) == 0
  enter(tab, "Max width", "6.5")
  expect (tab.value("Min width"), tab.value("Width")) == ("6.5 m", "6.5 m")
}

test "a court's place can't be typed past a wall, though a fixture's can" {
  tab = open_with([sports.four_square.moved_to(mm(5000), mm(5000))])
  tab.click("Four square")
  enter(tab, "From left wall", "-0.2")
  enter(tab, "From top wall", "24.001")
  expect tab.texts(problems) == ["Enter from 0 m to 34 m.", "Enter from 0 m to 24 m."]
  expect tab.is_disabled("Undo")
}

test "a mistake stays in its field until Escape, and doesn't follow to another court" {
  tab = open_with([hall, tag])
  tab.click("Tag")
  enter(tab, "Length", "short")
  expect tab.texts(problems) == ["Enter a length, such as 13.4 m or 50 mm."]
  tab.press("escape")
  expect tab.value("Length") == "8 m"
  tab.type("Length", "9")
  tab.press("escape")
  expect tab.value("Length") == "8 m"
  enter(tab, "Length", "")
  tab.click("Hall")
  expect tab.value("Length") == "20 m" and tab.count(problems) == 0 and tab.is_disabled("Undo")
}

test "a length that's too large to count is refused" {
  tab = open_with([hall, tag])
  tab.click("Tag")
  enter(tab, "Width", "-115292150460684.7")
  expect tab.texts(problems) == ["Enter a length, such as 13.4 m or 50 mm."]
}

test "an entry that's left by pressing on another court goes to its own court" {
  tab = open_with([hall, tag])
  tab.click("Tag")
  tab.type("Width", "7")
  pull(tab, (4000.0, 4000.0), (4000.0, 4000.0))
  tab.pointer_up()
  expect saved(tab, "Tag") == (10_000, 8000, 8000, 7000) and tab.value("Width") == "10 m"
}

test "an entry that's left by touching another court is kept" {
  tab = open_with([hall, tag])
  tab.click("Tag")
  tab.type("Width", "7")
  tab.finger_down(css("#floor"), 4000.0, 4000.0)
  wait(100ms)
  tab.finger_up()
  expect saved(tab, "Tag") == (10_000, 8000, 8000, 7000) and tab.value("Width") == "10 m"
}

test "a court's name is never blank, or the same as another's" {
  tab = open_with([hall, tag])
  tab.click("Tag")
  enter(tab, "Name", "  ")
  expect tab.value("Name") == "Tag"
  enter(tab, "Name", "Hall")
  expect tab.value("Name") == "Hall 2"
}

test "in feet and inches, a limit can be typed as it's shown" {
  tab = open_with([hall, tag])
  tab.type("Units", "Feet and inches")
  enter(tab, "Floor length", "100")
  expect tab.value("Floor length") == "100' 0\""
  tab.click("Tag")
  expect tab.value("Max width") == "32' 9 11/16\""
  enter(tab, "Width", "32' 9 11/16\"")
  expect tab.value("Width") == "32' 9 11/16\"" and tab.count(problems) == 0

  // This one is shown as a little more than it is.
  enter(tab, "Max width", "6 m")
  enter(tab, "Width", "17'")
  expect tab.value("Max width") == "19' 8 1/4\""
  enter(tab, "Width", "19' 8 1/4\"")
  expect saved(tab, "Tag") == (10_000, 8000, 8000, 6000)
}
