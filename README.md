# Courts Sharing One Gym

A planner for painting several sports' courts on one gym floor. It merges the lines that courts can
share, decides which color breaks at each crossing, flags confusing parallels, lists the courts that
can be used at once, and prints a sheet for the painter.

It's a web page with no server, written in Stet. Stet's pages are experimental, and this one has
only been tried in Chromium.

    stet run --watch    # serves it at http://127.0.0.1:8080
    stet test           # needs Node 22.15 or later, and Chromium
    stet prove
    stet release        # writes the site to site/dist

## Using it

It opens on an example whose futsal court is a little out of line. Press **Snap all** to see it
mend. Three long breaks in the badminton courts' lines are then left to check.

1. Set the floor's size, and **add courts**. The ready-made ones are starting points, so check them
   against your league's rules. Any length can be typed as `13.4`, `50 mm` or `6' 6"`.
2. Select a court to enter its size range, its clear space and its **markings**.
3. **Add fixtures** for what stands on the floor: pillars, a stage, bleachers or a curtain. The
   switches under the floor show what can be played with each movable one out or put away.
4. **Drag** and **turn** the courts. Drag the list to **rank** them, and lock any that must stay
   put. Click a warning or a crossing to zoom in on it. The keyboard button lists the keys.
5. Print the **painter's sheet**: each color's length, the painting order, and where each line goes.

The plan is kept in the browser, and can be downloaded and opened again. The last 1,000 edits can be
undone, until the page is reloaded or another tab changes the plan.

One finger on the floor slides a court or a fixture, so scroll the page from outside the floor. Two
fingers zoom, whatever is under them. The second puts back what the first was sliding, which stays
selected, and nothing slides again until all are lifted.

A plan from the page's first version opens with each court where it was. That version rounded feet
and inches to the millimeter, so if an exact fit there comes out a hair short, type its figures
again.

## The rules that it keeps

The proofs are about the functions in site/src/rules, and say nothing of a call that panics. That
the page gives them the right plan and settings, passes each one's answer on to the next, and shows
what they answer, is only tested. The known bugs are under Limits.

**Snapping never takes a court outside its size range.** That's proved. So is that snapping changes
only a court's place and size, moves no edge by more than twice the snapping distance, and never
pushes a court that was on the floor through a wall, and that Snap all leaves a locked court alone.
That it finds the lines to snap to is only tested. The range is also checked at run time, whenever a
size is typed or a plan is opened.

**A drag changes only what's held.** It's proved that it changes nothing but that court's place and
size, or that fixture's place, keeps a court's size in its range, and leaves anything that's locked
alone. Following the pointer, to the nearest centimeter or inch, is only tested, and so is that a
pinch moves nothing.

**Snapping never costs a game, or the room by a wall.** It's proved that two courts that were
playable together still are, whatever their ranks and locks. It's proved that a clear space still
fits at each wall where it fitted, and that the worse shortfall at the left and right walls never
grows, nor the worse at the top and bottom, even for a court that runs off the floor. So a court
that's short on both sides can still snap toward the middle. All that holds for Snap all, for the
snap of one court, and for the plan that a drag leaves. A drag is judged from where the pointer has
put the court, so you can still drag, nudge or type one into a clear space. Snap and Snap all name
the neighbors and walls that were in the way of a better move. That message, and making the best of
the moves that remain, are only tested. If a court goes across the floor to share a circle or a
slant, the message may leave out what kept it from a long stretch down the floor instead.

**No snap puts a court onto a fixture, or starts or increases a shortfall at one.** That's proved
for Snap, Snap all and a drag, and for every fixture that the court wasn't already on, even one
that's put away. It's also proved that the shortfall is the shortest of the four slides. That a
fixture holds back no other move, and is named when it's in the way, is only tested.

**A snap only moves a court for the better.** Each move is checked before it's made: the line that
the court shares, less the line that's flagged as too close, has to go up. It's proved that no move
skips that check, and the measuring is only tested. It counts the courts that are snapped to, which
in Snap all are the higher-ranked and the locked.

**No marking is lost from the layout.** It's proved that each marking, and each mirror image that it
asks for, is laid out as a line or an arc, unless it's a line of no length. It has its court's line
width, and lies where it was entered however the court is turned, give or take the millimeter by
which it may move to share a line. A line that's square to the walls is also proved to end where it
should. The ends and lengths of slants and arcs, the way that an arc faces, where a mirror image
goes, and that the boundary has its four sides, are only tested.

**No marking goes wholly unpainted without a warning.** Given what's painted, it's proved that a
line or an arc is found just when nobody paints any of it, in any color, and that each is found
once, by rank and then in the order of the sheet's rows. So a shared stretch counts only where it's
really painted. The words, the place, and that these come just before the long breaks, are only
tested.

**At a crossing, the higher-ranked line stays unbroken.** These are proved:

- Nothing breaks the top court's lines, however short they are.
- Every part of any other line is painted, unless it's shared, a higher-ranked line was found to
  cross it, or it's a dab.
- Where one line runs across the floor and the other down it, the crossing is always found. Between
  its two ends, the lower line has no paint on the higher's paint or in the gap around it. Until a
  dab is added to it, the break is no longer than the higher's painted width and that gap need.
- The painting order has each court once, in its own color, with the lowest rank first. So the
  higher rank's paint ends up on top.

Finding where a slant or a curve crosses is only tested.

**Leaving out dabs never adds paint, and never changes a piece that's long enough.** That's proved,
and so is that at 0 every line is as it was. Given where the lines are crossed, it's also proved
that nothing but dabs is left out, and that a dab is left out of each marking that's crossed at an
end of it. So if a dab runs on into a second marking that isn't crossed there, that part is still
painted. The counts of the breaks and the dabs, which court a joined break is put down to, and that
each color's length is what's drawn, are only tested.

**A long break gets one warning.** That's each single break of over half a meter in a straight line,
however many of the court's markings and mirror images it runs through. Given what's painted and
what's shared, it's proved that none is missed, cut short, made up or given twice, and that the
longest comes first. A curve gets no warning, and a shared stretch never counts as a break, even
where it's left bare. The courts and the marking that are named, the words, and that these come
after the other warnings, are only tested.

**Shared lines are counted once.** It's proved that no part of a line or circle is painted twice,
however many markings are on it. That also holds for two that are under a millimeter apart, unless a
third is that near to just one of them. It's also proved that each color's total, and each coat's,
adds up just what its courts paint, and that every line is in one color's total. The length that's
saved by sharing, and the rounding of the figures that are shown, are only tested.

**Courts are playable together only if neither enters the other's clear space.** That's proved for
every two courts in every group, and so is that a clear space is the entered distance at the ends
and at the sides, however the court is turned. It's also proved that any courts that can be in use
at once are together in some group, and that the groups come largest first, with none a part of
another.

**A blocked court is never listed as playable, and every other court on the floor is.** That's
proved of the groups that the page and the sheet show. So is that the 24 largest come first, that
none is shown twice, and that the rest are counted. It's also proved that a court is blocked just
when a permanent fixture, or one that's out, overlaps it. Which group is added for a court that's in
none of the 24, the words that say what blocks a court, and the warnings about fixtures, are only
tested.

**Entering a fixture never changes the paint.** It's proved that adding, editing, dragging or
removing one changes no court and no setting, and the paint is worked out from those alone.

**A plan from the first version opens with every figure as it was.** It's proved that converting one
keeps each setting, court and marking, adds no fixture, has a shortest piece of 0, and never panics.
Reading its text is only tested, and so is opening a later plan that has no fixtures or no shortest
piece.

**Lengths add up as they do on paper.** Whole millimeters are exact, and so are feet and inches down
to the sixteenth. A finer fraction of either is rounded, as it's typed, to the nearest 1/80 mm,
which is 1/2032". Lengths are shown to the nearest millimeter or sixteenth, and switching units
changes only what's shown. All this is only tested. Lines may share though they're a hair apart, but
entering a clear space by any amount counts.

All else is only tested: the other warnings, the measurements, and what the page draws and does.

## Fixtures

A fixture is a named rectangle, square to the walls, from 10 mm to 200 m each way. It's *permanent*
or *movable*, and a movable one is *out* or *put away*. It's *standing* if it's permanent or out. A
plan has up to 20, apart from its courts, and an older plan opens with none.

- It's handled as a court is, but has no rank and never snaps. It may overlap another or pass a
  wall, and resizing the floor doesn't move it. Lines are painted and counted even under one.
- A court is *blocked* when a standing fixture overlaps its rectangle. Touching isn't overlapping. A
  blocked court is in no group, and the groups are worked out from the rest.
- A court gets one warning for each permanent fixture that blocks it, and one for each standing
  fixture that enters just its clear space. That gives the *shortfall*, which is the shortest slide
  left, right, up or down that would clear it. These follow the walls' warnings, by the court's rank
  and then the order in which the fixtures were added.
- Snapping keeps all its rules as if there were no fixtures. It also never puts a court onto one, or
  starts or increases a shortfall at one, even if that's put away. A fixture that already overlaps
  the court holds nothing back.
- Room at a fixture is judged by the shortfall alone. So a snap may slide a court along bleachers
  that are already in its clear space, though more of their length is then in it.
- A drag or a nudge keeps a fixture's middle on the floor, as it does a court's. To put one farther
  past a wall, type its place, which may be negative. It can then be slid back, but no farther out.
- "To check" says nothing of a court that a movable fixture blocks. "Playable together" does.
- Permanent fixtures are drawn dark, those that are out pale, and those that are put away dashed. A
  thin one is drawn at least four pixels wide.
- In feet and inches, the least size shows as 3/8". A size that would show as that too, such as
  9 mm, is taken as 10 mm.
- The sheet lists and draws the fixtures, and says which are out for its groups.

## Dabs

A *piece* is an unbroken run of one court's paint along one straight line or circle, measured along
its center. A *dab* is a piece that ends at a break, and is shorter than the line rule "Shortest
piece to paint". That's from 0 to 500 mm. It's 100 mm on a bare floor and in the example, and an
older plan opens with 0, which leaves nothing out.

- A dab is left out of every picture, length and area. Its bare floor is part of the break, so two
  breaks that it joins are one, put down to the highest-ranked court in it. A long one gets its
  warning, with its whole length.
- Both lengths are taken to the nearest millimeter, in either units. So the example's piece of
  99.95 mm counts as 100 mm, and is painted.
- A short piece that ends at no break is still painted, since no marking may be lost, and a line
  only breaks at a crossing. That's a short marking or dash that nothing crosses, anything of the
  top court's, and a stub that just carries on from a shared stretch, even one that's itself a dab.
- Two markings of one court that run on from each other along a line make one piece. If that's a
  dab, it's left out of each marking that's crossed at an end of it. A piece ends at a corner, and
  where another court's paint takes over, even in the same color.
- No other line changes for a dab. One that stopped for it still stops, and one that shares it
  counts it as shared, as it does the rest of that break.
- On the sheet, a line's notes count its dabs, and the painting order gives the rule and the total.
- Snapping, the close parallels and the groups take no notice of dabs.

## What the brief left open

- Courts turn by quarters, so they stay square to the walls. Their markings can be at any angle.
- Sizes and distances are to the center of a line. A rule book may measure to an edge instead.
- Centering, turning or snapping a court of an odd length leaves it on whole millimeters, not
  halves.
- Each court has its own rank. A shared line gets the color and the width of the higher-ranked one.
- Two parallel lines are one if a slide of under a millimeter, across the floor or down it, would
  join them. Two circles are one if their radii, and their centers in each direction, are that near.
- A line joins the first such line, in order of rank. So of three that are 0.6 mm apart, the last
  stays separate. So do slants that are a hair off parallel, where the lower-ranked is broken
  instead. Between two courts, either is flagged like any other close parallel. Within one court,
  both lines are counted, and nothing is flagged.
- A broken line stops 25 mm short of the other's edge, even where that line is itself broken for a
  third. A court's own lines never break each other.
- A straight line is drawn half its width past each end, and that bit is neither counted nor broken.
  So an 80 mm line that ends 51 mm from the center of a higher line is drawn running 14 mm under it.
  The higher line is painted later, and stays whole.
- Snapping reaches 250 mm. Across the floor and then down it, it picks the slide and the stretch
  that share the most line, less any that they leave too close. It can match any two lines that are
  each in reach as the court stands, even in opposite directions, or one that's in reach and another
  that the slide brings within it. Either way, no edge moves by more than twice the reach. A slant
  snaps to the nearest millimeter, if no exact move can be measured.
- Snap all goes down the ranks, so it also keeps a game that one of its earlier moves made possible.
  A court that runs off the floor has no game to keep. Pressing Snap all again may find more.
- Snap all doesn't hold a higher court back for a lower one, which may be unable to follow. So one
  that moves to share 1 m can leave 17 m unshared and too close. That's flagged, and can be undone.
- Lines of two courts are too close if they're under 200 mm apart, and within 5° of parallel, for at
  least half a meter. The 25, 250 and 200 mm are settings. A curve beside a straight line isn't a
  close parallel, and nor is a dashed line whose dashes are each under half a meter. The warning
  gives a place on the lower-ranked line.
- Each mirror image that isn't painted at all has its own warning, and a line of no length has one
  too. The place is halfway along it, or the center of a whole circle.
- Where a court's markings or mirror images run on from each other along one straight line or
  circle, a break or a dab across the joint is one, in the crossings and in the total of dabs. A
  long break's warning names the one whose row comes first. Each row's notes tell of what's in that
  row, so they can add up to more than the totals.
- To run on, two markings have to meet or overlap. Any space between their ends parts them, so no
  dash of under half a meter has a long break. A corner parts them too, even where two slants are
  only a hair off parallel.
- A court is its boundary's rectangle, and its clear space is a larger one. Clear spaces may overlap
  each other. A court that runs off the floor is in no group. One whose clear space is cut short by
  a wall is still listed, and gets one warning, which gives its shortfall at each such wall.
- No two courts or fixtures are given the same name. A taken name that ends in a number counts up
  from that number to the first that's free, so a copy of "Under 12" is "Under 13", and one of "U12"
  is "U13". Any other taken name gets a number, counting from 2.
- The sheet's picture of the finished floor is as wide as the page, names the courts, and marks the
  top and left walls. It's narrower only if it would be too tall for one sheet of paper, which is
  for a floor that's over about 1.2 times as far down as across.
- A figure on a ruler is at the middle of what it measures, unless it has to move along to be read.
- A floor has up to 20 courts, and the 24 largest groups are shown. Then, going down the ranks, each
  playable court that's still in none adds the first of its largest groups. A last line counts any
  that remain.

## Limits

These are bugs 3, 5 and 6 of REVIEWS.md, which has their inputs.

- An arc with a negative facing, such as -90°, isn't seen to be its own mirror image. It then has a
  second row on the sheet, and its length counts as saved by sharing. The length to paint is right,
  and entering 270° avoids it.
- On the sheet of a large floor, one line's number can hide another's in a small court's picture.
- On the screen, the sheet can cut off a long length in feet and inches, such as 130' 11 11/16".
  It's whole when it's printed.

## The code

site/src/rules has the rules and their claims, with no vars or views. Its lengths are in the unit of
ticks.stet, and the pictures are in millimeters. Start with court.stet and fixture.stet, and then
read snapping.stet, stroke.stet, painting.stet, dabs.stet and together.stet. The lemmas about
arithmetic are in its proofs folder. site/src/state has the saved plan, the pointer and the
commands, and site/src/views draws them.

The page uses Stet's look, data_table, sortable, zoomable, gestures, undo, uploads, icons, dialog,
toasts, tabs, menus, tooltips and shortcuts. It leaves out extra/panes, since its three columns have
to stack into one scrolling page on a phone, and the combobox, since a menu is enough for nine kinds
of court.
