// What someone should look at before the floor is painted, in words for the page and the sheet.
import ./breaks { LongBreak, long_breaks }
import ./court { Court }
import ./fixture { Fixture }
import ./geometry { Point, Rectangle }
import ./layout
import ./painting { Line }
import ./parallels { ClosePair }
import ./plan { Plan }
import ./stroke { Stroke, strokes_of }
import ./ticks { millimeter }
import ./unpainted { Unpainted, unpainted }
import ./words { in_words }

// `court_id` is the court to move or change, and `place` is where to look, if there's one spot.
pub data Warning { title: Text, detail: Text, court_id: Int, place: Point? = none }

pub fn warnings_about(plan: Plan, lines: [Line], close_pairs: [ClosePair]) -> List<Warning> {
  plan.courts.filter_map(court => about_walls(plan, court))
    + plan.courts.flat_map(court => plan.fixtures.filter_map(it => about_fixture(plan, court, it)))
    + plan.courts.filter_map(court => about_stray_markings(plan, court))
    + about_colors(plan.courts)
    + close_pairs.map(pair => about_close_pair(plan, pair))
    + unpainted(plan.courts, lines).map(found => about_unpainted(plan, found))
    + long_breaks(lines).map(found => about_long_break(plan, found))
}

fn about_walls(plan: Plan, court: Court) -> Warning? {
  past_wall = plan.floor().overrun_by(court.bounds())
  missing = short_walls(plan, court)
  if past_wall > 0 {
    Warning {
      title: "{court.name} runs off the floor",
      detail: "It goes {shortfall(plan, past_wall)} past a wall, so it can't be played on.",
      court_id: court.id,
    }
  } else if not missing.is_empty() {
    Warning {
      title: "{court.name} is too near a wall",
      detail: "Its clear space is {in_words(missing)}.",
      court_id: court.id,
    }
  } else {
    none
  }
}

fn short_walls(plan: Plan, court: Court) -> List<Text> {
  (floor, space) = (plan.floor(), court.clear_space())
  (left, right) = floor.x.overruns_by(space.x)
  (top, bottom) = floor.y.overruns_by(space.y)
  [("left", left), ("right", right), ("top", top), ("bottom", bottom)]
    .filter(((_, length)) => length > 0)
    .map(((wall, length)) => "{shortfall(plan, length)} short at the {wall} wall")
}

fn about_fixture(plan: Plan, court: Court, fixture: Fixture) -> Warning? {
  if fixture.blocks(court) {
    // A movable fixture is meant to take the place of a game.
    if fixture.state is not :permanent { return none }
    return Warning {
      title: "{fixture.name} blocks {court.name}",
      detail: "It's permanent, so the court can't be played on.",
      court_id: court.id,
      place: middle_of_overlap(fixture.bounds(), court.bounds()),
    }
  }

  missing = fixture.shortfall(court)
  if missing == 0 or not fixture.is_standing() { return none }
  Warning {
    title: "{court.name} is too near {fixture.name}",
    detail: "Its clear space is {shortfall(plan, missing)} short at {fixture.name}.",
    court_id: court.id,
    place: middle_of_overlap(fixture.bounds(), court.clear_space()),
  }
}

fn middle_of_overlap(a: Rectangle, b: Rectangle) -> Point {
  Point { x: a.x.overlap(b.x).middle(), y: a.y.overlap(b.y).middle() }
}

// Mixing the two units can leave too little to show, which would read as "0 m short".
fn shortfall(plan: Plan, length: Int) -> Text {
  if length < millimeter {
    "less than {plan.units.fine(millimeter)}"
  } else {
    plan.units.exact(length)
  }
}

// This happens when a court is made too small for its markings. An arc's ends are rounded, so it's
// let off one millimeter.
fn about_stray_markings(plan: Plan, court: Court) -> Warning? {
  strokes = strokes_of([court])
  worst = try strokes.max_by(stroke => court.bounds().overrun_by(stroke.bounds))
  overrun = court.bounds().overrun_by(worst.bounds)
  if overrun <= millimeter { return none }
  Warning {
    title: "{court.name} has a marking outside its boundary",
    detail: "{figure_name(court, worst)} sticks out by {plan.units.exact(overrun)}.",
    court_id: court.id,
  }
}

fn about_colors(courts: [Court]) -> List<Warning> {
  var warnings = List<Warning>()
  for rank, court in courts {
    twin = courts[..rank].first_where(
      it => it.color == court.color and it.bounds().meets(court.bounds())
    ) else continue
    warnings.push(Warning {
      title: "{court.name} is the same color as {twin.name}",
      detail: "They overlap, so players can't tell their lines apart.",
      court_id: court.id,
    })
  }

  warnings
}

fn about_close_pair(plan: Plan, pair: ClosePair) -> Warning {
  (lower, higher) = (plan.courts[pair.stroke.rank], plan.courts[pair.other.rank])
  (line, neighbor) = (figure_name(lower, pair.stroke), figure_name(higher, pair.other))
  place = pair.stroke.point_at(pair.spans[0].middle())
  Warning {
    title: "{lower.name} runs {plan.units.fine(pair.apart)} from {higher.name}",
    detail: "Around {layout.place(plan.units, place)}, {line} is beside {neighbor.lower_ascii()} "
      + "for {plan.units.rough(pair.length())}.",
    court_id: lower.id,
    place,
  }
}

fn about_unpainted(plan: Plan, found: Unpainted) -> Warning {
  court = plan.courts[found.rank]
  figure = court.figures()[found.figure]
  place = layout.middle_of(court, figure.shape)
  Warning {
    title: "{court.name}'s {figure.name} isn't painted at all",
    detail: "Around {layout.place(plan.units, place)}, none of it is left to paint.",
    court_id: court.id,
    place,
  }
}

fn about_long_break(plan: Plan, found: LongBreak) -> Warning {
  court = plan.courts[found.stroke.rank]
  higher = in_words(found.over.map(rank => plan.courts[rank].name))
  (line, place) = (figure_name(court, found.stroke), found.stroke.point_at(found.span.middle()))
  Warning {
    title: "{court.name} loses {plan.units.exact(found.span.length())} of line to {higher}",
    detail: "Around {layout.place(plan.units, place)}, {line} has a long break.",
    court_id: court.id,
    place,
  }
}

fn figure_name(court: Court, stroke: Stroke) -> Text { court.figures()[stroke.figure].name }
