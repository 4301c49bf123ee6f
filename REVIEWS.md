# Reviews

Bugs 1, 2 and 4 below have been mended, and bugs 3, 5 and 6 are open. The owner's answer to
questions 3 and 5 was yes, and the others stay as built. README.md says what holds today.

## 2027-01-08, at 5232f52

I found three bugs, and have four questions for the owner. None of the bugs puts paint in the wrong
place or loses a plan.

The floor is 34 × 24 m. A place is the top left corner's (from the left wall, from the top wall), in
meters. Courts are ready-made, unturned unless that's said, and listed highest rank first. The
shortest piece is 100 mm unless it's given.

### What I tried

All of it was on the built page, in headless Chromium. These found nothing:

- 120 random floors, each with dabs left out and at 0, comparing what's drawn with the sheet's
  lengths, totals, and counts of dabs and breaks.
- Snap all on 250 random floors with fixtures and locks, against a separate check of the ranges,
  games, walls, fixtures and groups.
- 20 courts at the largest snapping distance and shortest piece. Snap all and the sheet each took
  about half a second at most.
- The rulers at three screen widths, in both units, with a fixture near a wall and past one.
- Odd lengths and names, Escape, keys during a drag and in a dialog, and a drop outside the floor.
- Opening a file that's cut short, one from a later version, old ones, and the same one twice. Undo
  after opening, two tabs, and printing with a figure half typed.

### Bugs

**1. A playable court can be missing from "Playable together".**

- Input: Basketball at (3, 4.5). At each of (4, 5), (13, 5) and (22, 5), a Badminton, a Pickleball
  and a Four square, all turned a quarter. That's ten courts, with no fixtures.
- Right: Basketball is listed, on its own. The fixtures ticket and README.md both say that every
  court on the floor that isn't blocked is listed. README.md's limit of 24 groups doesn't say that
  it can hide a court.
- Seen: on the page and on the sheet, the list has 24 groups of three small courts, and ends "And 4
  more, none of them larger." Basketball isn't in it, and there's no way to see the other four.

**2. Where a line is entered as two halves, a dab at the joint is counted twice, and its long break
gets no warning.**

- Input: Badminton at (5, 7), a Custom court at (11, 3.73), and a shortest piece of 400 mm. In the
  Custom court's markings, press "Add a line". Then set its "End, across" to be from the middle, and
  tick "On both sides". The line and its paint are just as they were before those two changes.
- Right: what the page says before those changes. That's two dabs in all, five crossings, and a
  warning that Line loses 0.55 m around (13 m, 7.23 m). README.md says that the two halves make one
  piece. The ticket says that two breaks that a dab joins are one, and get their warning with the
  whole length.
- Seen: three dabs in all, six crossings, and no warning for Line. The end line beside it, which has
  the same 0.55 m gap, still has its warning.
- It happens with no dab too. Take Netball at (1.75, 4.375), and a Custom court at (11, 8.05) with a
  line along its middle from end to end. That's warned of losing 0.527 m. Entered from the left end
  to the middle, "At both ends", it isn't. README.md says that a long break is measured within one
  marking, but each of these is one marking.

**3. An arc that faces -90° shares a line with itself.**

- Input: a Custom court alone, with an arc whose center is at the middle along, and on the bottom
  side. Its radius is 3 m, its sweep 180° and its facing -90°, and it's "At both ends".
- Right: the same as with a facing of 270°, which is the same arc. The sheet has one row for it, and
  nothing is saved by sharing.
- Seen: "Saved by sharing" is 9.4 m, on a floor with one court. The sheet has a second row for the
  arc, with 0 m to paint and "Uses Custom court's line for 9.425 m." The length to paint is right.

### For the owner to decide

README.md allows each of these, but they could hurt.

1. **Should a court be warned when a line that it shares is left out as a dab?** Take Basketball at
   (3, 4.5), Volleyball at (8, 4.05), a Custom court at (8, 2), and a shortest piece of 500 mm. The
   Custom court's left end line has no paint of any color for 0.55 m, from (8, 4) to (8, 4.55), and
   there's no warning. The sheet says that it "Uses Volleyball's line for 4.95 m", and 0.4 m of that
   is a dab that nobody paints.
2. **Should a line still stop for a dab that isn't painted?** Move that Custom court to (10, 4.25).
   Its top side line has "3 breaks for Volleyball", where there's no blue paint at all. The sheet
   tells the painter to stop 25 mm short of an edge that isn't there.
3. **Should there be a warning when a whole marking is left out?** Take Basketball at (3, 4.5), and
   a Custom court at (5, 1) with a 200 mm mark, 2 m from its left end and from 3.4 to 3.6 m across.
   Basketball's side line cuts it into two dabs, so none of it is painted. Only its row on the sheet
   shows that, as "0 m".
4. **Should leaving out a dab be allowed to leave a smaller one?** Give that Custom court two lines
   there instead, from 0 to 3.6 m across and from 3.6 to 3.64 m. Of the 90 mm piece past Basketball's
   line, 50 mm is left out and a lone 40 mm is painted. A lower court's stub that carries on from a
   dab is stranded in the same way, and I saw one of 30 mm.

## 2027-01-08, at b42dc4a

A second review of the same code, which looked where the first didn't. I found one bug in snapping
and two small ones on the sheet, and have two questions for the owner. None of the bugs puts paint in
the wrong place or loses a plan. Floors, places and ranks are given as above, and the numbers carry
on from there.

### What I tried

All of it was on the built page, in headless Chromium. Apart from what's below, these found nothing:

- 200 random floors of slants, arcs, mirror images and turns, at several line widths and gaps,
  against separate geometry. No paint was on a higher line or missing without a cause, and every
  place in the sheet's measurements was right.
- Snap all on 900 pairs of courts that nearly match, against a search for the best move. In five, a
  better move was missed as in bug 4, and in ten a wall was in the way. The number of close
  parallels between straight lines was right in all of them.
- 2,800 random clicks, keys, drags and entries, in eight runs, comparing the sheet before and after a
  reload. Nothing panicked.
- Keys in the menus, lists and tabs. Leaving a half-typed field by a button, a quick click or a tap.
  Dragging while zoomed in.
- A saved plan that's cut short, and a browser whose storage is full. The page says so each time.
- PDFs of the sheet from a phone's width and from dark mode, with 11 colors, and in feet. A court of
  164 lines, and floors from 1 × 1 to 200 × 200 m.
- Speed. Snap all on two dense grids of lines, and a nudge on a floor with 1,458 groups, each took
  under half a second.

### Bugs

**4. Snapping misses two lines that are both within reach, if they're out in opposite directions.**

- Input: Basketball at (3, 4.5), and Futsal, sized 28 × 15.3, at (3, 4.35). Each of Futsal's side
  lines is 150 mm outside Basketball's, and is flagged as too close. Press Snap all.
- Right: Futsal becomes 28 × 15 at (3, 4.5) and shares both, and red is 55.5 m. The setting says
  "Snap lines that are within 250 mm", 15 m is in Futsal's range, and SPEC.md says that nearly
  matching lines snap "where sizes allow". README.md says that it picks the slide and the stretch
  that share the most line. The page does just that for a width of 15.25 m, and for a length of
  28.3 m with each end 150 mm out.
- Seen: Futsal slides to (3, 4.5) and stays 15.3 m wide, and red is 86.8 m. Its other side line is
  pushed out to 300 mm, where it's no longer flagged, and a second Snap all doesn't mend it. A drag
  lands the same way. Each centered width that I tried from 15.26 to 15.5 m does this.
- It can also blame a wall. On a floor of 34 × 17.3 m, take Basketball at (3, 1.15) and that Futsal
  at (3, 1). Nothing moves, and the message says that a wall was in Futsal's way, though shrinking it
  to 15 m would give it more room at both walls.
- A comment in snapping.stet allows for this, but README.md and the page don't.

**5. On the sheet, one line's number can hide another's.**

- Input: a floor of 50 × 30 m, with Four square at (5, 5). Open the painter's sheet.
- Right: each of the six rows has its number in the court's picture.
- Seen: there's no 5. The 6 is exactly on top of it, where the two lines cross, so the picture
  doesn't say which line is which. On a floor of 45 × 30 m, the 6 covers part of the 5.

**6. On the screen, the sheet can cut off a length in feet and inches.**

- Input: a floor of 46 × 24 m, with Futsal at (3, 4). Switch to feet and inches, and type
  `130' 11 11/16"` for its length. Open the painter's sheet in a window that's 1440 pixels wide.
- Right: each side line has `130' 11 11/16"` to paint.
- Seen: `130' 11 11/…`. With the styles for printing, it's whole.

### For the owner to decide

5. **Should a pinch that starts on a court zoom in?** On a phone, open the example, put two fingers
   on the middle of the floor, and spread them by 40 pixels each. Nothing zooms, and Basketball
   slides from (3, 4.5) to (-1.12, 4.38), which is saved. Undo brings it back. README.md says that a
   finger slides a court, but the hint under the floor says to zoom in, and a pinch on bare floor
   does.
6. **Should "To check" say that there's room for a blocked court?** Take Basketball at (3, 4.5), and
   a Curtain that's out at (17, 0). A movable fixture rightly gets no warning. But "To check" then
   says "No close parallels, and room for every court", beside "Every court on the floor is blocked."
