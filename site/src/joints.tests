// Floors where a line that's entered as two halves is broken at the joint.
import test_tabs { BrowserTab, css }
import ./pages { badge, enter, listed_warnings, open_with, sheet_rows }
import ./rules/court { Court }
import ./rules/marking { Marking, crosswise, far, lengthwise, middle, near }
import ./rules/sports
import ./rules/ticks { mm }

with test_tabs

fn open_under(higher: Court, top: Int, markings: [Marking]) -> BrowserTab {
  custom = Court { ..sports.custom.moved_to(mm(11_000), mm(top)), markings }
  tab = open_with([higher, custom])
  enter(tab, "Shortest piece to paint", "400")
  tab
}

// The half and its mirror image, or else two markings.
fn halves(mirrored: Marking, other: Marking) -> List<Marking> {
  if each(true, false) { return [mirrored] }
  [Marking { name: mirrored.name, shape: mirrored.shape }, other]
}

test "a dab at the joint is one dab, and makes one long break" {
  markings = halves(
    Marking {
      name: "Line",
      shape: crosswise(near(mm(2000)), near(), middle()),
      on_both_sides: true,
    },
    Marking { name: "Rest", shape: crosswise(near(mm(2000)), middle(), far()) },
  )
  tab = open_under(sports.badminton.moved_to(mm(5000), mm(7000)), 3730, markings)
  loses = "Custom court loses 0.55 m of line to Badminton"
  expect badge(tab, "Crossings") == "5"
  expect listed_warnings(tab) == [
    "{loses} Around (11 m, 7.23 m), End line has a long break.",
    "{loses} Around (13 m, 7.23 m), Line has a long break.",
  ]
  tab.click("Painter's sheet")
  expect tab.texts(css(".dabs"))[0].contains(" 2 dabs in all")
  expect sheet_rows(tab, "Custom court")[4..].map(row => row.notes)
    == List.filled(2, "1 break for Badminton. 1 dab left out.")
}

test "a long break across the joint has one warning, which names the first row" {
  markings = halves(
    Marking { name: "Line", shape: lengthwise(middle(), near(), middle()), at_both_ends: true },
    Marking { name: "Rest", shape: lengthwise(middle(), middle(), far()) },
  )
  tab = open_under(sports.netball.moved_to(mm(1750), mm(4375)), 8050, markings)
  expect badge(tab, "Crossings") == "7"
  expect listed_warnings(tab).filter(it => it.contains("a long break")) == [
    "Custom court loses 0.527 m of line to Netball Around (17 m, 11.55 m), Line has a long break.",
  ]
}
