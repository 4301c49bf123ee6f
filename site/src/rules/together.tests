import ./fixture { State, pillar }
import ./samples { box, placed }
import ./ticks { mm }

const floor = box(0, 0, 20_000, 20_000).bounds()

test "a court may touch another's clear space, but not enter it by a millimeter" {
  wide = Court { ..box(0, 0, 10_000, 5000), clear_at_ends: mm(3000), clear_at_sides: mm(1000) }
  expect can_play_together(wide, box(13_000, 0, 4000, 4000))
  expect not can_play_together(wide, box(12_999, 0, 4000, 4000))
  expect not can_play_together(box(12_999, 0, 4000, 4000), wide)
  expect can_play_together(wide, box(0, 6000, 4000, 4000))
  expect not can_play_together(wide, box(0, 5999, 4000, 4000))
}

test "two courts can use the same aisle" {
  first = Court { ..box(0, 0, 4000, 4000), clear_at_ends: mm(1000) }
  expect can_play_together(first, Court { ..first, left: mm(5000) })
}

test "a court in the middle of a row rules out its neighbors" {
  row = [box(0, 0, 4000, 4000), box(3000, 0, 4000, 4000), box(6000, 0, 4000, 4000)]
  expect playable_groups(row, floor, []) == [[0, 2], [1]]
  expect playable_groups([], floor, []).is_empty()
}

test "a court that runs off the floor is in no group, and one that touches the wall is" {
  courts = [box(0, 0, 4000, 4000), box(16_001, 0, 4000, 4000), box(16_000, 16_000, 4000, 4000)]
  expect playable_groups(courts, floor, []) == [[0, 2]]
  expect playable_groups(courts[1..2], floor, []).is_empty()
}

test "a fixture may touch a court on any side, but not overlap it by a millimeter" {
  (left, top, right, down) =
    each((4600, 6000, 1, 0), (9000, 6000, -1, 0), (6000, 4600, 0, 1), (6000, 9000, 0, -1))
  courts = [box(5000, 5000, 4000, 4000)]
  expect playable_groups(courts, floor, [placed(pillar, left, top)]) == [[0]]
  expect playable_groups(courts, floor, [placed(pillar, left + right, top + down)]).is_empty()
}

test "a group that was part of one with a blocked court is worked out afresh" {
  row = [box(0, 0, 4000, 4000), box(5000, 0, 4000, 4000), box(2000, 0, 4000, 4000)]
  expect playable_groups(row, floor, [placed(pillar, 0, 0)]) == [[1], [2]]
}

type Meters = Int where 0 <= it <= 8

test "the groups are those that trying every combination finds" (
  corners: List<(Meters, Meters)>,
  posts: List<(Meters, Meters, State)>,
) {
  courts = corners.first_items(7).map(((x, y)) => box(x * 1000, y * 1000, 4000, 3000))
  fixtures = posts.first_items(2)
    .map(((x, y, state)) => placed(Fixture { ..pillar, state }, x * 1000, y * 1000))
  everyone = List.filled_by(courts.size, index => Int(index)).filter(index => {
    (left, top) = corners[index]
    not posts.first_items(2)
      .any(((x, y, state)) => state != :put_away and left <= x < left + 4 and top <= y < top + 3)
  })

  var expected = List<Group>()
  for choice in 1..(1 << courts.size) {
    group = everyone.filter(index => (choice >> index) % 2 == 1)
    fitting =
      everyone.filter(a => group.all(b => a == b or can_play_together(courts[a], courts[b])))
    if fitting == group and not group.is_empty() and not expected.has(group) {
      expected.push(group)
    }
  }

  expect playable_groups(courts, floor, fixtures).sorted() == expected.sorted()
}
