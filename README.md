# Courts Sharing One Gym

This page plans how to paint several sports' courts on one gym floor. You enter each court and slide
it into place. The page merges the lines that courts can share, decides which color breaks at each
crossing, flags lines that are confusingly close, and lists the courts that can be in use at once.
It then prints a sheet for the painter.

It runs in the browser with no server, and is written in Stet. Stet's pages are experimental, and
this one has only been tried in Chromium.

## Using it

You need Stet, and Node 22.15 or later. The tests also need Chromium.

    stet run --watch    # serves the page at http://127.0.0.1:8080
    stet test           # runs the tests
    stet prove          # proves the claims
    stet release        # writes the site to site/dist

### An example

1. Open the page. A first visit shows five courts on a floor of 34 × 24 m, and **New plan** can
   bring them back. There's 583.5 m to paint, and 46.0 m is saved by sharing lines. "To check" has 8
   warnings, and the first is "Futsal runs 120 mm from Basketball".
2. Press **Snap all**. The page says "Futsal is now 28 × 15 m.", and that court now uses
   Basketball's boundary. There's 495.4 m to paint, and 135.0 m is saved. The 3 warnings that remain
   are about badminton lines that graze a curve, and the first is "Badminton 2 loses 1.378 m of line
   to Basketball". "Playable together" shows that Volleyball and both badminton courts can be in use
   at once.
3. Press **Print**. The painter's sheet gives this order: 169.9 m of green, 55.2 m of red, 65.0 m of
   blue and 205.3 m of black. It then says where each line goes. Futsal's first side line runs from
   (3 m, 4.5 m) to (31 m, 4.5 m), and has 0 m to paint, since it "Uses Basketball's line for 28 m."

A place is always given as (from the left wall, from the top wall).

### Your own gym

1. Choose **New plan** and a bare floor, and set its size. Any length can be typed as `13.4`,
   `50 mm` or `6' 6"`.
2. **Add courts.** The ready-made ones are starting points, so check them against your league's
   rules. Select a court to enter its size range, its clear space and its markings.
3. **Add fixtures** for what stands on the floor, such as pillars or bleachers. The switches under
   the floor show what can be played with each movable one out or put away.
4. **Drag** and **turn** the courts, drag the list to rank them, and lock any that must stay put.
   Click a warning or a crossing to zoom in on it. The keyboard button lists the keys.
5. Press **Snap all**, go through "To check", and print the sheet.

### The words that it uses

- A court's *rank* is its position in the list of courts, where the first is the highest.
- A court is its boundary's rectangle. Its *clear space* is a larger one, which has to be free while
  it's in use.
- A *marking* is a line, an arc or a circle on a court. It can have *mirror images* at the other end
  and on the other side.
- A *fixture* is something that stands on the floor. It's *permanent* or *movable*, and a movable
  one is *out* or *put away*. It's *standing* if it's permanent or out, and it then *blocks* any
  court that it overlaps.
- A *shortfall* is how much clear space is missing. At a fixture, it's the court's shortest slide
  left, right, up or down that would clear it.
- A *group* is a set of courts that can all be in use at once.
- A *snap* slides and stretches a court a little, so that it shares lines with others. Its *reach*
  is how near a line has to be.
- A *break* is a bare stretch where a line stops for a higher-ranked one. The *gap* is the bare
  floor that it leaves on each side of that line. A *long break* is one of over half a meter in a
  straight line.
- A *piece* is an unbroken run of one court's paint along one straight line or circle. A *dab* is a
  piece that ends at a break and is under the setting "Shortest piece to paint". It isn't worth
  taping, so it isn't painted.
- A *coat* is one pass over the floor with one color.

## What is proved, and what is only tested

### Proved

These hold for every input. Their proofs are about the functions in site/src/rules, and say nothing
of a call that panics.

**Dragging and fixtures**

- A drag changes nothing but the held court's place and size, or the held fixture's place. It keeps
  a court's size in its range, and leaves anything that's locked alone.
- Adding, editing, dragging or removing a fixture changes no court and no setting. The paint is
  worked out from those alone.

**Snapping**

- A snap never takes a court outside its size range, and changes only its place and size. It moves
  no edge by more than twice the reach, and never pushes a court that was on the floor through a
  wall. Snap all leaves a locked court alone.
- A snap never costs a game. Two courts that were playable together still are, whatever their ranks
  and locks.
- A clear space still fits at each wall where it fitted. The worse shortfall at the left and right
  walls never grows, nor the worse at the top and bottom, even for a court that runs off the floor.
- No snap puts a court onto a fixture, or starts or increases a shortfall at one, even if that's put
  away. This leaves out a fixture that the court was already on. The shortfall is the shortest of
  the four slides.
- Those rules about games, walls and fixtures hold for Snap, for Snap all and for the plan that a
  drag leaves. A drag is judged from where the pointer has put the court.
- Each move is checked before it's made: the line that the court shares, less the line that's too
  close to another, has to go up. What's proved is that no move skips that check.

**Markings and shared lines**

- Each marking, and each mirror image that it asks for, is laid out, unless it's a line of no
  length. It has its court's line width. It lies where it was entered however the court is turned,
  give or take the millimeter by which it may move to share a line. A line that's square to the
  walls also ends where it should.
- No part of a line or circle is painted twice, however many markings are on it. That also holds for
  two that are under a millimeter apart, unless a third is that near to just one of them.
- Each color's total, and each coat's, adds up just what its courts paint. Every line is in one
  color's total.
- The painting order has each court once, in its own color, with the lowest rank first. So the
  higher rank's paint ends up on top.

**Breaks and dabs**

- Nothing breaks the top court's lines, however short they are. Every part of any other line is
  painted, unless it's shared, a higher-ranked line was found to cross it, or it's a dab.
- Where one line runs across the floor and the other down it, the crossing is always found. Between
  its two ends, the lower line has no paint on the higher's paint or in the gap around it. Until a
  dab is added to it, the break is no longer than the higher's painted width and that gap need.
- Leaving out dabs never adds paint, never changes a piece that's long enough, and does nothing if
  the shortest piece is 0. Given where the lines are crossed, nothing but dabs is left out, and a
  dab is left out of each marking that's crossed at an end of it.

**Warnings**

- Given what's painted and what's shared, each long break is found once, however many markings and
  mirror images it runs through. None is cut short or made up, and the longest comes first.
- Given what's painted, a line or an arc is found to be unpainted just when nobody paints any of it,
  in any color. Each is found once, by rank and then in the order of the sheet's rows.

**Groups**

- No court in a group enters another's clear space. A clear space is the entered distance at the
  ends and at the sides, however the court is turned.
- Any courts that can be in use at once are together in some group, and no group is a part of
  another.
- A court is in a group that's shown just when it's on the floor and isn't blocked. It's blocked
  just when a standing fixture overlaps it.
- The groups come largest first, and the 24 largest are shown. None is shown twice, and the rest
  are counted.

**Old plans**

- Converting a plan from the page's first version keeps each setting, court and marking. It adds no
  fixture, gives a shortest piece of 0, and never panics.

### Only tested

Everything else is only tested, and these are the main parts of that.

- **The page.** Tests check that it gives the rules the right plan and settings, passes each one's
  answer on to the next, and shows what they answer. They check its words and pictures too.
- **Dragging and fixtures.** Tests check that a drag follows the pointer, that a pinch moves
  nothing, and where a turn, a centering or a copy goes.
- **Snapping.** Tests check finding the lines to snap to, measuring a move, choosing the best one,
  and naming what was in the way. They check that a fixture holds back no other move. A size range
  is also checked at run time, whenever a size is typed or a plan is opened.
- **Markings and shared lines.** Tests check the ends and lengths of slants and arcs, the way that
  an arc faces, where a mirror image goes, and that a boundary has four sides. They check the length
  that's saved by sharing, and that each color's length is what's drawn.
- **Breaks and dabs.** Tests check where a slant or a curve crosses, the counts of breaks and dabs,
  and which courts a break is put down to.
- **Warnings.** Tests check all the other kinds, the order of the kinds, and the names and places
  that each one gives.
- **Groups.** Tests check which group is added for a court that's in none of the 24 largest.
- **Lengths and old plans.** Tests check typing and rounding lengths, the sheet's measurements, and
  reading a saved plan's text.

## The rules

These add to the proved rules above, which aren't repeated.

### Plans and lengths

- The plan is kept in the browser, and can be downloaded and opened again. The last 1,000 edits can
  be undone, until the page is reloaded or another tab changes the plan.
- An older plan opens with no fixtures if it had none, and with a shortest piece of 0 if it had no
  such setting. The first version rounded feet and inches to the millimeter, so if an exact fit from
  then comes out a hair short, type its figures again.
- Lengths add up as they do on paper. Whole millimeters are exact, and so are feet and inches down
  to the sixteenth. A finer fraction is rounded, as it's typed, to the nearest 1/80 mm, which is
  1/2032".
- Lengths are shown to the nearest millimeter or sixteenth, and switching units changes only what's
  shown.
- Sizes and distances are to the center of a line. A rule book may measure to an edge instead.

### Courts and fixtures

- A floor has up to 20 courts and up to 20 fixtures. Each court has a rank of its own.
- No two courts or fixtures are given the same name. A taken name that ends in a number counts up
  from that number to the first that's free, so a copy of "Under 12" is "Under 13", and one of "U12"
  is "U13". Any other taken name gets a number, counting from 2.
- Courts turn by quarters, so they stay square to the walls. Their markings can be at any angle.
  Centering, turning or snapping a court of an odd length leaves it on whole millimeters.
- A fixture is a rectangle, square to the walls, from 10 mm to 200 m each way. In feet and inches,
  the least size shows as 3/8". A size that would show as that too, such as 9 mm, is taken as 10 mm.
- A fixture is handled as a court is, but has no rank and never snaps. It may overlap another or
  pass a wall, and resizing the floor doesn't move it. Lines are painted and counted even under one.
- Permanent fixtures are drawn dark, those that are out pale, and those that are put away dashed. A
  thin one is drawn at least four pixels wide.

### Moving them

- A drag or an arrow key goes to the nearest centimeter or inch, before any snap, and keeps the
  middle of what it moves on the floor. It can take a court into a clear space, and so can typing a
  place.
- A court's corner can only be typed on the floor. A fixture's can be typed past a wall, even as a
  negative number. One that's mostly past a wall can then be slid back, but no farther out.
- A copy goes alongside, on a side that has room, and is never locked. A court's is just far enough
  away for both to be in use, and a fixture's is a meter from its longer side. With no room on
  either side, it goes a meter right and a meter down.
- One finger on the floor slides a court or a fixture, so scroll the page from outside the floor.
  Two fingers zoom, whatever is under them. The second puts back what the first was sliding, which
  stays selected, and nothing slides again until all are lifted.

### Snapping

- The reach is a setting, which starts at 250 mm. Across the floor and then down it, a snap picks
  the slide and the stretch that share the most line, less any that they leave too close.
- It can match any two lines that are each in reach as the court stands, even in opposite
  directions. It can also match one that's in reach and another that the slide brings within it. A
  slant snaps to the nearest millimeter, if no exact move can be measured.
- Snap and a drag snap one court to all the others. Snap all goes down the ranks, and snaps each
  court to the higher-ranked and the locked. It also keeps a game that one of its earlier moves made
  possible. Pressing it again may find more.
- Snap all doesn't hold a higher court back for a lower one, which may be unable to follow. So one
  that moves to share 1 m can leave 17 m unshared and too close. That's flagged, and can be undone.
- A court that runs off the floor has no game to keep, but two that a fixture blocks still keep
  theirs. A court that's short of room at two facing walls can still snap toward the middle.
- Room at a fixture is judged by the shortfall alone. So a snap may slide a court along bleachers
  that are already in its clear space, though more of their length is then in it. A fixture that
  already overlaps the court holds nothing back.
- Snap and Snap all name the courts, fixtures and walls that were in the way of a better move.

### Shared lines

- A shared line gets the color and the width of the higher-ranked court.
- Two parallel lines are one if a slide of under a millimeter, across the floor or down it, would
  join them. Two circles are one if their radii, and their centers in each direction, are that near.
- A line joins the first such line, in order of rank. So of three that are 0.6 mm apart, the last
  stays separate. So do slants that are a hair off parallel, where the lower-ranked is broken
  instead. Between two courts, either is flagged as too close. Within one court, both lines are
  counted, and nothing is flagged.

### Breaks and dabs

- The gap is a setting, which starts at 25 mm. A line stops that far short of a higher one's edge,
  even where that line is itself broken for a third. A court's own lines never break each other.
- A straight line is drawn half its width past each end, and that bit is neither counted nor broken.
  So an 80 mm line that ends 51 mm from the center of a higher line is drawn running 14 mm under it.
  The higher line is painted later, and stays whole.
- The shortest piece is from 0 to 500 mm, and starts at 100 mm. A piece is measured along its
  center, and both lengths are taken to the nearest millimeter, in either units. So the example's
  piece of 99.95 mm is painted.
- A dab is left out of every picture, length and area. Its bare floor is part of the break, so two
  breaks that it joins are one. A break is put down to the highest-ranked court in it.
- A short piece that ends at no break is still painted. That covers a short marking or dash that
  nothing crosses, and a stub that just carries on from a shared stretch, even one that's a dab.
- No other line changes for a dab. One that stopped for it still stops, and one that shares it
  counts it as shared, as it does the rest of that break. Snapping, the warnings about close lines
  and the groups take no notice of dabs.
- A court's markings and mirror images *run on* from each other where they meet or overlap along one
  straight line or circle. A piece, a break or a dab across such a joint is one. But if a dab runs
  on into a marking that isn't crossed at an end of it, that part is still painted.
- Any space between two ends parts them, so no dash of under half a meter has a long break. A corner
  parts them too, even where two slants are only a hair off parallel. A piece also ends where
  another court's paint takes over, even in the same color.

### Warnings

"To check" gives these, in this order.

1. A court runs off the floor, or its clear space is cut short by a wall. It gets one warning, which
   gives its shortfall at each such wall.
2. A permanent fixture blocks a court, or a standing one enters just its clear space. These go by
   the court's rank, and then as the fixtures were added. Nothing is said here of a court that a
   movable fixture blocks, but "Playable together" names it.
3. A court has a marking outside its boundary.
4. Two courts that overlap are the same color.
5. Lines of two courts are *too close*. They're within 5° of parallel for at least half a meter, and
   nearer than a setting that starts at 200 mm. A curve beside a straight line doesn't count, and
   nor does a dashed line whose dashes are each under half a meter. The warning gives a place on the
   lower-ranked line.
6. A marking or a mirror image isn't painted at all, which includes a line of no length. A shared
   stretch counts only where it's really painted. The place is halfway along it, or the center of a
   whole circle.
7. A line has a long break. The warning gives its whole length with any dabs, and names the marking
   in it whose row comes first. A curve gets no such warning, and a shared stretch never counts as a
   break, even where it's left bare.

### Groups

- Clear spaces may overlap each other. Touching isn't overlapping, but entering a clear space by any
  amount counts. A court whose clear space is cut short by a wall is still listed.
- After the 24 largest groups, going down the ranks, each playable court that's still in none adds
  the first of its largest groups. A last line counts any that remain.

### The painter's sheet

- The picture of the finished floor is as wide as the page, names the courts, and marks the top and
  left walls. It's narrower only if it would be too tall for one sheet of paper, which is for a
  floor that's over about 1.2 times as far down as across.
- The sheet lists and draws the fixtures, and says which are out for its groups.
- The painting order gives the rule about dabs, and their total. Each row's notes count the breaks
  and dabs in that row, so they can add up to more than the totals.
- A figure on a ruler, here or on the plan, is at the middle of what it measures, unless it has to
  move along to be read.

## Limits

These four bugs are open. Each input starts from a bare floor, unless it says otherwise.

- **An arc with a negative facing isn't seen to be its own mirror image.** Give a Custom court an
  arc whose center is at the middle along and on the bottom side. Make its radius 3 m, its sweep
  180° and its facing -90°, and tick "At both ends". It has a second row on the sheet, and 9.4 m
  counts as saved by sharing. The length to paint is right, and entering 270° avoids it.
- **On the sheet of a large floor, one line's number can hide another's.** On a floor of 50 × 30 m,
  put Four square at (5 m, 5 m). In its picture, the 6 is on top of the 5.
- **On the screen, the sheet can cut off a long length in feet and inches.** On a floor of
  46 × 24 m, put Futsal at (3 m, 4 m), switch to feet and inches, and make it `130' 11 11/16"` long.
  In a window that's 1440 pixels wide, its side lines show `130' 11 11/…`. They're whole in print.
- **Delete removes the selected court even while the "Add court" menu is open.** In the example,
  select Futsal, open "Add court" and press Delete. Futsal is removed, and Undo brings it back.

A snap's message can also be incomplete. If a court goes across the floor to share a circle or a
slant, the message may leave out what kept it from a long stretch down the floor instead.

## The code

site/src/rules has the rules and their claims, with no vars or views. Its lengths are in the unit of
ticks.stet, and the pictures are in millimeters. Its proofs folder has the lemmas about arithmetic.

| To follow | Read these, in order |
|-|-|
| What a plan holds | marking, court, fixture, item (a court or a fixture), plan, names and plan_v1 |
| What's ready-made | color, sports and example |
| Moving an item | placing, and slide for a drag |
| A snap | snap_limits (what it must keep), matching, snap_moves, snapping (the search) and snap_plan |
| A line, from its crossings to its warnings | track, stroke, crossing, painting, joints, dabs, breaks and warnings |
| The other warnings | parallels and unpainted |
| The groups | together and listing |
| The figures on the sheet | tally and layout |
| What all of those are built on | ticks, units, span, geometry, vector and words |

site/src/state has what changes. There, editor.stet holds the saved plan and what's selected, and
findings.stet runs the rules on it. pointer.stet decides what a press on the floor is, and
commands.stet has the buttons and keys. site/src/views draws it all, starting from
site/src/app.stet. Its item_form.stet and item_list.stet have what's common to courts and fixtures.

A file's tests are beside it. Tests of a subject that spans the page, such as snapping or the
warnings, are in site/src, and their helpers are in pages.tests and rules/samples.tests. A spec
function or a test's slow model may look like the code that it checks. Keep the two separate, so
that one slip can't change both.

The page uses Stet's look, data_table, sortable, zoomable, gestures, undo, uploads, icons, dialog,
toasts, tabs, menus, tooltips and shortcuts. It leaves out extra/panes, since its three columns have
to stack into one scrolling page on a phone. It leaves out the combobox, since a menu is enough for
nine kinds of court.
