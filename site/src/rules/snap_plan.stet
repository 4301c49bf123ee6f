// Snap and Snap all: which of a plan's courts each one snaps to, and which it keeps clear of.
import ./court { Court }
import ./plan { Plan }
import ./snap_limits { is_same_but_placed, keeps_ranges, keeps_room, minds_fixtures, stays_near }
import ./snap_moves { Tolerance }
import ./snapping { Snap }
import ./together { are_listed_together }

fn tolerance_of(plan: Plan) -> Tolerance {
  Tolerance { reach: plan.snap_reach, close_distance: plan.close_distance }
}

// Snaps the court to all the others. It isn't put back in the plan.
pub fn snap_court(plan: Plan, court: Court) -> Snap {
  claim keeps_ranges(result.court, court)
  claim is_same_but_placed(result.court, court)
  claim stays_near(result.court, court, plan.snap_reach, plan.floor())

  // No shared line is worth a game, or the clear space between a court and a wall or a fixture.
  claim every other in plan.courts {
    if other.id != court.id and are_listed_together(court, other, plan.floor()) {
      are_listed_together(result.court, other, plan.floor())
    }
  }

  claim keeps_room(result.court, court, plan.floor())
  claim minds_fixtures(result.court, court, plan.fixtures)

  others = plan.courts.filter(other => other.id != court.id)
  snapping.snap(court, others, others, plan.fixtures, plan.floor(), tolerance_of(plan))
}

// Snaps each court in turn to those that won't move again: the higher-ranked and the locked. It
// keeps clear of all the others, where they are by then.
pub fn snap_all(edit plan: Plan) -> List<Snap> {
  claim identical(plan, Plan { ..old plan, courts: plan.courts })
    and plan.courts.size == old plan.courts.size
  claim every rank in 0..plan.courts.size {
    is_same_but_placed(plan.courts[rank], old plan.courts[rank])
  }

  claim every rank in 0..plan.courts.size { keeps_ranges(plan.courts[rank], old plan.courts[rank]) }
  claim every rank in 0..plan.courts.size {
    if old plan.courts[rank].is_locked { identical(plan.courts[rank], old plan.courts[rank]) }
  }

  claim every rank in 0..plan.courts.size {
    stays_near(plan.courts[rank], old plan.courts[rank], plan.snap_reach, plan.floor())
  }

  // Every two courts that could be played on at once still can, whatever their ranks.
  claim every a in 0..plan.courts.size {
    every b in 0..plan.courts.size {
      if a != b and old are_listed_together(plan.courts[a], plan.courts[b], plan.floor()) {
        are_listed_together(plan.courts[a], plan.courts[b], plan.floor())
      }
    }
  }

  // Every court keeps its room by the walls.
  claim every rank in 0..plan.courts.size {
    keeps_room(plan.courts[rank], old plan.courts[rank], plan.floor())
  }

  // And by the fixtures.
  claim every rank in 0..plan.courts.size {
    minds_fixtures(plan.courts[rank], old plan.courts[rank], plan.fixtures)
  }

  var courts = copy plan.courts, snaps = List<Snap>()
  for rank in 0..courts.size {
    if courts[rank].is_locked { continue }
    (higher, lower) = (courts[..rank], courts[rank + 1..])
    targets = higher + lower.filter(other => other.is_locked)
    snap = snapping.snap(
      courts[rank],
      targets,
      higher + lower,
      plan.fixtures,
      plan.floor(),
      tolerance_of(plan),
    )
    courts[rank] = snap.court
    snaps.push(snap)
  }

  plan.courts = courts
  snaps
}
