# Reviews

## 2027-01-08, at 5232f52

I found three bugs, and have four questions for the owner. None of the bugs puts paint in the wrong
place or loses a plan.

The floor is 34 × 24 m. A place is the top left corner's (from the left wall, from the top wall), in
meters. Courts are ready-made, unturned unless that's said, and listed highest rank first. The
shortest piece is 100 mm unless it's given.

### What I tried

All of it was on the built page, in headless Chromium. These found nothing:

- 120 random floors, each with dabs left out and at 0, comparing what's drawn with the sheet's
  lengths, totals, and counts of dabs and breaks.
- Snap all on 250 random floors with fixtures and locks, against a separate check of the ranges,
  games, walls, fixtures and groups.
- 20 courts at the largest snapping distance and shortest piece. Snap all and the sheet each took
  about half a second at most.
- The rulers at three screen widths, in both units, with a fixture near a wall and past one.
- Odd lengths and names, Escape, keys during a drag and in a dialog, and a drop outside the floor.
- Opening a file that's cut short, one from a later version, old ones, and the same one twice. Undo
  after opening, two tabs, and printing with a figure half typed.

### Bugs

**1. A playable court can be missing from "Playable together".**

- Input: Basketball at (3, 4.5). At each of (4, 5), (13, 5) and (22, 5), a Badminton, a Pickleball
  and a Four square, all turned a quarter. That's ten courts, with no fixtures.
- Right: Basketball is listed, on its own. The fixtures ticket and README.md both say that every
  court on the floor that isn't blocked is listed. README.md's limit of 24 groups doesn't say that
  it can hide a court.
- Seen: on the page and on the sheet, the list has 24 groups of three small courts, and ends "And 4
  more, none of them larger." Basketball isn't in it, and there's no way to see the other four.

**2. Where a line is entered as two halves, a dab at the joint is counted twice, and its long break
gets no warning.**

- Input: Badminton at (5, 7), a Custom court at (11, 3.73), and a shortest piece of 400 mm. In the
  Custom court's markings, press "Add a line". Then set its "End, across" to be from the middle, and
  tick "On both sides". The line and its paint are just as they were before those two changes.
- Right: what the page says before those changes. That's two dabs in all, five crossings, and a
  warning that Line loses 0.55 m around (13 m, 7.23 m). README.md says that the two halves make one
  piece. The ticket says that two breaks that a dab joins are one, and get their warning with the
  whole length.
- Seen: three dabs in all, six crossings, and no warning for Line. The end line beside it, which has
  the same 0.55 m gap, still has its warning.
- It happens with no dab too. Take Netball at (1.75, 4.375), and a Custom court at (11, 8.05) with a
  line along its middle from end to end. That's warned of losing 0.527 m. Entered from the left end
  to the middle, "At both ends", it isn't. README.md says that a long break is measured within one
  marking, but each of these is one marking.

**3. An arc that faces -90° shares a line with itself.**

- Input: a Custom court alone, with an arc whose center is at the middle along, and on the bottom
  side. Its radius is 3 m, its sweep 180° and its facing -90°, and it's "At both ends".
- Right: the same as with a facing of 270°, which is the same arc. The sheet has one row for it, and
  nothing is saved by sharing.
- Seen: "Saved by sharing" is 9.4 m, on a floor with one court. The sheet has a second row for the
  arc, with 0 m to paint and "Uses Custom court's line for 9.425 m." The length to paint is right.

### For the owner to decide

README.md allows each of these, but they could hurt.

1. **Should a court be warned when a line that it shares is left out as a dab?** Take Basketball at
   (3, 4.5), Volleyball at (8, 4.05), a Custom court at (8, 2), and a shortest piece of 500 mm. The
   Custom court's left end line has no paint of any color for 0.55 m, from (8, 4) to (8, 4.55), and
   there's no warning. The sheet says that it "Uses Volleyball's line for 4.95 m", and 0.4 m of that
   is a dab that nobody paints.
2. **Should a line still stop for a dab that isn't painted?** Move that Custom court to (10, 4.25).
   Its top side line has "3 breaks for Volleyball", where there's no blue paint at all. The sheet
   tells the painter to stop 25 mm short of an edge that isn't there.
3. **Should there be a warning when a whole marking is left out?** Take Basketball at (3, 4.5), and
   a Custom court at (5, 1) with a 200 mm mark, 2 m from its left end and from 3.4 to 3.6 m across.
   Basketball's side line cuts it into two dabs, so none of it is painted. Only its row on the sheet
   shows that, as "0 m".
4. **Should leaving out a dab be allowed to leave a smaller one?** Give that Custom court two lines
   there instead, from 0 to 3.6 m across and from 3.6 to 3.64 m. Of the 90 mm piece past Basketball's
   line, 50 mm is left out and a lone 40 mm is painted. A lower court's stub that carries on from a
   dab is stranded in the same way, and I saw one of 30 mm.
