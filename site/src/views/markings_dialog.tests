import test_tabs { BrowserTab, css }
import ../pages { drawn, enter, hall, open_with }

with test_tabs

fn open_markings() -> BrowserTab {
  tab = open_with([hall])
  tab.click("Hall")
  tab.click("Edit markings")
  tab
}

// What's drawn on the floor after Hall's boundary.
fn markings_drawn(tab: BrowserTab) -> Text? {
  path = try drawn(tab, hall)
  path.split('M').list()[5..].map(subpath => "M{subpath}").join("")
}

test "a line is entered, mirrored, and keeps its distance from the end when the court grows" {
  tab = open_markings()
  tab.click("Add a line")
  enter(tab, "Start, along", "3")
  enter(tab, "End, along", "3")
  tab.type("End, across, from the", "middle")
  enter(tab, "End, across", "-1")
  tab.click("At both ends")
  expect tab.attribute(css(".picked"), "d") == "M3000 0L3000 4000M17000 0L17000 4000"
  tab.click("Done")
  enter(tab, "Length", "22")
  expect markings_drawn(tab) == "M5000 1975L5000 6025M21000 1975L21000 6025"
}

test "an arc bulges down at 90 degrees, and an impossible sweep changes nothing" {
  tab = open_markings()
  tab.click("Add a circle or arc")
  for (field, text) in [
    ("Radius", "2"), ("Sweep (°)", "180"), ("Facing (°)", "90"), ("Sweep (°)", "400"),
  ] {
    enter(tab, field, text)
  }

  expect markings_drawn(tab) == "M14000 7000A2000 2000 0 0 1 12000 9000A2000 2000 0 0 1 10000 7000"
}

test "an entry that's left by choosing another marking goes to its own" {
  tab = open_markings()
  tab.click("Add a circle or arc")
  tab.click("Add a line")
  tab.type("Marking name", "Service line")
  tab.click("Circle")
  tab.click("Remove marking")
  expect tab.value("Marking name") == "Service line"
    and markings_drawn(tab) == "M4000 1975L4000 12025"
  tab.click("Remove marking")
  expect tab.is_disabled("Remove marking") and markings_drawn(tab) == ""
}

test "a line with no length is pointed out" {
  tab = open_markings()
  tab.click("Add a line")
  tab.type("End, across, from the", "top side")
  expect tab.is_visible("This line starts and ends at the same place, so it isn't painted.")
}
