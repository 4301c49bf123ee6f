// Floors with pieces of line that are too short to tape.
import test_tabs { BrowserTab, css, open_tab }
import ./pages {
  SheetRow, badge, color_lengths, drawn, enter, listed_warnings, open_file, open_with, saved,
  sheet_rows, to_paint,
}
import ./rules/sports
import ./rules/ticks { mm }

with test_tabs

const shortest = "Shortest piece to paint"

fn open_volleyball_at(top: Int) -> BrowserTab {
  open_with([
    sports.basketball.moved_to(mm(3000), mm(4500)),
    sports.volleyball.moved_to(mm(8000), mm(top)),
  ])
}

// The number of crossings, and of warnings.
fn counts(tab: BrowserTab) -> (Text, Text) { (badge(tab, "Crossings"), badge(tab, "To check")) }

fn on_sheet(tab: BrowserTab, selector: Str) -> List<Text> {
  tab.click("Painter's sheet")
  texts = tab.texts(css(selector))
  tab.click("Floor plan")
  texts
}

fn rows_on_sheet(tab: BrowserTab, court: Str) -> List<SheetRow> {
  tab.click("Painter's sheet")
  found = sheet_rows(tab, court)
  tab.click("Floor plan")
  found
}

// The length and the notes of each of a court's lines that has this name.
fn rows(tab: BrowserTab, court: Str, marking: Str) -> List<Text> {
  rows_on_sheet(tab, court)
    .filter(it => it.marking == marking)
    .map(it => "{it.length} | {it.notes}")
}

// The name of each line whose notes say that it leaves out one dab.
fn lines_with_a_dab(tab: BrowserTab, court: Str) -> List<Text> {
  rows_on_sheet(tab, court)
    .filter(it => it.notes.ends_with(" 1 dab left out."))
    .map(it => it.marking)
}

test "the example leaves out its dabs, unless the shortest piece is 0" {
  tab = open_tab("/")
  expect tab.value(shortest) == "100 mm" and to_paint(tab) == "583.5 m"
  expect color_lengths(tab) == ["Black 205.3 m", "Blue 65.0 m", "Red 138.4 m", "Green 174.8 m"]
  expect counts(tab) == ("80", "8")
  enter(tab, shortest, "0")
  expect to_paint(tab) == "584.1 m"
  tab.click("Undo")
  expect tab.value(shortest) == "100 mm" and to_paint(tab) == "583.5 m"
}

test "the sheet tells the painter of the example's ten dabs, and says nothing if there are none" {
  set_time_limit(120s)
  tab = open_tab("/")
  expect on_sheet(tab, ".dabs") == [
    "Where a break leaves a piece that's shorter than 100 mm, don't paint it. "
      + "That leaves out 10 dabs in all, and a line's notes say if it has any.",
  ]
  expect lines_with_a_dab(tab, "Futsal")
    == ["Side line", "Side line", "Penalty arc", "Penalty arc", "Penalty arc", "Penalty arc"]
  expect rows(tab, "Futsal", "Center line")
    == ["0 m | Uses Basketball's line for 15 m. 2 breaks for Basketball. 2 dabs left out."]
  expect lines_with_a_dab(tab, "Badminton") == ["Center line"]
  expect lines_with_a_dab(tab, "Badminton 2") == ["Short service line"]
  expect on_sheet(tab, ".color-totals td:nth-child(n+3)")[4..6] == ["138.4 m", "11.07 m²"]
  enter(tab, shortest, each("0", "37"))
  expect not on_sheet(tab, ".sheet")[0].contains("dab")
}

test "once the example is snapped, dabs join two pairs of its breaks" {
  tab = open_tab("/")
  tab.click("Snap all")
  expect tab.is_visible("Futsal is now 28 × 15 m.")
  expect saved(tab, "Futsal") == (3000, 4500, 28_000, 15_000)
  expect color_lengths(tab)[3] == "Green 169.9 m" and counts(tab) == ("74", "3")
  expect on_sheet(tab, ".dabs")[0].contains(" 4 dabs ")
  expect ["Badminton", "Badminton 2"].map(court => lines_with_a_dab(tab, court).size) == [3, 1]
  enter(tab, shortest, "0")
  expect color_lengths(tab)[3] == "Green 170.1 m" and counts(tab) == ("76", "3")
}

test "a dab at the end of a line is neither drawn nor counted" {
  tab = open_volleyball_at(4400)
  expect color_lengths(tab)[1] == "Blue 69.5 m"
  expect rows(tab, "Volleyball", "Attack line")
    == List.filled(2, "8.85 m | 1 break for Basketball. 1 dab left out.")
  expect lines_with_a_dab(tab, "Volleyball")
    == ["End line", "End line", "Center line", "Attack line", "Attack line"]
  expect drawn(tab, sports.volleyball)?.contains("M14000 4550L14000 13425") == true
  expect drawn(tab, sports.volleyball)?.contains("M14000 4375") == false
  enter(tab, shortest, "0")
  expect color_lengths(tab)[1] == "Blue 69.7 m"
  expect drawn(tab, sports.volleyball)?.contains("M14000 4375L14000 4450") == true
}

test "a piece of exactly the shortest length is painted" {
  (top, typed, row) = each(
    (4350, "100", "8.9 m | 1 break for Basketball."),
    (4351, "100", "8.801 m | 1 break for Basketball. 1 dab left out."),
    (4350, "4\"", "8.8 m | 1 break for Basketball. 1 dab left out."),
  )
  tab = open_volleyball_at(top)
  enter(tab, shortest, typed)
  expect rows(tab, "Volleyball", "Attack line") == [row, row]
  expect on_sheet(tab, ".dabs").is_empty() == not row.contains("dab")
}

test "two breaks that a dab joins are one, which is long enough for a warning" {
  tab = open_with([
    sports.badminton.moved_to(mm(5000), mm(7000)),
    sports.custom.moved_to(mm(11_000), mm(2000)),
  ])
  enter(tab, shortest, "370")
  expect rows(tab, "Custom court", "End line")[0] == "6.82 m | 2 breaks for Badminton."
  expect counts(tab).0 == "5" and listed_warnings(tab).is_empty()
  enter(tab, shortest, "371")
  expect rows(tab, "Custom court", "End line")[0]
    == "6.45 m | 1 break for Badminton. 1 dab left out."
  expect counts(tab).0 == "4"
  expect listed_warnings(tab) == [
    "Custom court loses 0.55 m of line to Badminton "
      + "Around (11 m, 7.23 m), End line has a long break.",
  ]
}

test "a shortest piece of under 0 or over 500 mm is refused" {
  tab = open_tab("/")
  enter(tab, shortest, each("501 mm", "-1 mm"))
  expect tab.is_visible("Enter from 0 mm to 500 mm.") and tab.is_disabled("Undo")
  enter(tab, shortest, "500")
  expect tab.value(shortest) == "500 mm" and tab.is_enabled("Undo")
}

test "the shortest piece is kept and downloaded, and is 100 mm again in a new plan" {
  tab = open_tab("/")
  enter(tab, shortest, "371 mm")
  tab.reload()
  expect tab.value(shortest) == "371 mm"
  tab.click("Download the plan")
  tab.click("New plan")
  tab.click(each("Start with a bare floor", "Start from the example"))
  expect tab.value(shortest) == "100 mm"
  open_file(tab, tab.downloads()[0].body)
  expect tab.value(shortest) == "371 mm"
}
