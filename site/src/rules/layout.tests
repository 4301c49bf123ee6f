import ./painting { paint }
import ./samples { box, circle, plan_of, spot }
import ./stroke { strokes_of }
import ./ticks { mm }

fn rows_of_last(courts: [Court]) -> List<Row> {
  plan = plan_of(courts)
  rows(plan, paint(strokes_of(plan.courts), mm(25)), courts.size - 1)
}

expect diagonal(box(0, 0, 8000, 6000)) == mm(10_000)

test "arcs are laid out from the walls, as the court is turned" {
  half = Shape.arc(Arc { center: spot(2000, 3000), radius: mm(1000), sweep: 180.0 })
  court = Court { ..box(1000, 500, 8000, 6000, [half, circle(4000, 1000, 500)]), turns: 1 }
  expect rows_of_last([court])[4..].map(row => "{row.course}: {row.length}") == [
    "Radius 1 m around (4 m, 2.5 m), clockwise from (5 m, 2.5 m) to (3 m, 2.5 m): 3.142 m",
    "Radius 0.5 m around (6 m, 4.5 m): 3.142 m",
  ]
}

test "a stretch that's shared twice is noted once" {
  top = rows_of_last([box(0, 0, 4000, 1000), box(0, 0, 6000, 2000), box(0, 0, 9000, 3000)])
    .remove(0)
  expect top.notes == "Uses Box's line for 4 m. Uses Box 2's line for 2 m. 1 break for Box 2."
  expect top.length == "2.95 m"
}

test "the numbers of two lines that are side by side are kept apart" {
  found = rows_of_last([box(0, 0, 10_000, 6000, [:line(spot(0, 400), spot(10_000, 400))])])
  expect (found[0].label_at.x, found[4].label_at.x) == (mm(3000), mm(7000))
}
