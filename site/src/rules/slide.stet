// What a drag does to the plan.
import ./court { Court }
import ./placing { slid }
import ./plan { Plan }
import ./snap_limits { is_same_but_placed, keeps_ranges, keeps_room, minds_fixtures }
import ./snap_plan { snap_court }
import ./together { are_listed_together }

// A drag that's under way. It isn't saved until it's dropped, so there's nothing to take back if
// it's canceled, and each snap starts afresh from the court's own size.
pub data Slide { id: Int, right: Int, down: Int, snaps: Bool }

spec fn is_dragged(court: Court, under_way: Slide?) -> Bool {
  under_way is some(move) and move.id == court.id and not court.is_locked
}

pub fn after_slide(take saved: Plan, under_way: Slide?) -> Plan {
  spec before = old saved

  // A drag changes no setting, and no court but the one that's held, unless that's locked.
  claim identical(result, Plan { ..before, courts: result.courts, fixtures: result.fixtures })
  claim result.courts.size == before.courts.size
  claim every rank, court in before.courts {
    is_dragged(court, under_way) or identical(result.courts[rank], court)
  }

  // It changes only that court's place and size, and keeps the size in its range.
  claim every rank, court in before.courts {
    is_same_but_placed(result.courts[rank], court) and keeps_ranges(result.courts[rank], court)
  }

  // The court goes where the pointer has put it, and snaps from there if it was asked to.
  claim every rank, court in before.courts {
    if under_way is some(move) and is_dragged(court, under_way) {
      slid(before, :court(court), move.right, move.down) is :court(pointed)
        and identical(
          result.courts[rank],
          if move.snaps { snap_court(before, pointed).court } else { pointed },
        )
    }
  }

  // That snap costs no game and no clear space that the pointer's own place would have had.
  claim every rank, court in before.courts {
    if under_way is some(move) and is_dragged(court, under_way) {
      slid(before, :court(court), move.right, move.down) is :court(pointed)
        and loses_nothing(result, rank, pointed)
    }
  }

  // A fixture stays as it is unless it's held and unlocked. Then it follows the pointer, with no
  // snap.
  claim result.fixtures.size == before.fixtures.size
  claim every at, fixture in before.fixtures {
    if under_way is some(move) and move.id == fixture.id and not fixture.is_locked {
      slid(before, :fixture(fixture), move.right, move.down) is :fixture(pointed)
        and identical(result.fixtures[at], pointed)
    } else {
      identical(result.fixtures[at], fixture)
    }
  }

  move = under_way else return saved
  item = saved.item(move.id) else return saved
  if item.is_locked() { return saved }
  pointed = slid(saved, item, move.right, move.down)
  saved.put(match pointed {
    :court(court) if move.snaps => :court(snap_court(saved, court).court)
    else => pointed
  })

  saved
}

spec fn loses_nothing(plan: Plan, rank: Int, pointed: Court) -> Bool {
  require 0 <= rank < plan.courts.size

  (dropped, floor) = (plan.courts[rank], plan.floor())
  keeps_room(dropped, pointed, floor)
    and minds_fixtures(dropped, pointed, plan.fixtures)
    and every other_rank, other in plan.courts {
      if other_rank != rank and are_listed_together(pointed, other, floor) {
        are_listed_together(dropped, other, floor)
      }
    }
}
