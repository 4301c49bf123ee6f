// The warnings about fixtures, against a model that slides each court a meter at a time.
import ./samples { box, placed, plan_of }
import ./warnings { warnings_about }

type Place = Int where -1 <= it <= 7
type Meters = Int where 1 <= it <= 4
type Clear = Int where 0 <= it <= 2

// Its figures are in meters, so that exact fits and ties are common.
data Block { left: Place, top: Place, across: Meters, down: Meters }

// The square meters that it covers, with this much more at the left and right, and above and below.
fn Block.tiles(self, beside: Int = 0, above: Int = 0) -> List<(Int, Int)> {
  var tiles = List<(Int, Int)>()
  for x in @left - beside..@left + @across + beside {
    for y in @top - above..@top + @down + above { tiles.push((x, y)) }
  }

  tiles
}

fn shortest_slide(space: [(Int, Int)], taken: [(Int, Int)]) -> Int {
  var meters = 0
  while [(-1, 0), (1, 0), (0, -1), (0, 1)].all(
    ((right, down)) => space.any(((x, y)) => taken.has((x + right * meters, y + down * meters)))
  ) {
    meters += 1
  }

  meters
}

test "each court is warned of each fixture in its way, by rank and then as they were added" (
  drawn: List<(Block, Clear, Clear)>,
  standing: List<(Block, State)>,
) {
  (courts, fixtures) = (drawn.first_items(3), standing.first_items(3))
  plan = plan_of(
    courts.map(((it, ends, sides)) => Court {
      ..box(1000 * it.left, 1000 * it.top, 1000 * it.across, 1000 * it.down),
      clear_at_ends: mm(1000 * ends),
      clear_at_sides: mm(1000 * sides),
    }),
    fixtures.map(
      ((it, state)) => placed(
        Fixture { name: "Post", state, across: mm(1000 * it.across), down: mm(1000 * it.down) },
        1000 * it.left,
        1000 * it.top,
      )
    ),
  )

  var expected = List<Text>()
  for rank, (court, ends, sides) in courts {
    for at, (fixture, state) in fixtures {
      (name, post) = (plan.courts[rank].name, plan.fixtures[at].name)
      meters = shortest_slide(court.tiles(beside: ends, above: sides), fixture.tiles())
      if court.tiles().any(tile => fixture.tiles().has(tile)) {
        if state == :permanent { expected.push("{post} blocks {name}") }
      } else if meters > 0 and state != :put_away {
        expected.push("{name}: Its clear space is {meters} m short at {post}.")
      }
    }
  }

  // They follow the walls' warnings directly.
  found = warnings_about(plan, [], [])
  walls = found.count(it => it.detail.contains("wall"))
  expect found.count(it => it.title.contains("Post")) == expected.size
  expect found[walls..walls + expected.size].map(it => {
    (name, near) = it.title.cut_text(" is too near ")
    if near is none { it.title } else { "{name}: {it.detail}" }
  }) == expected
}
