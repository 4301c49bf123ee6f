import ./painting { paint }
import ./samples { box, whole_mm }
import ./stroke { strokes_of }
import ./ticks { mm }

fn lines_of(courts: [Court]) -> List<Line> { paint(strokes_of(courts), mm(25)) }

fn colored(court: Court, color: Color) -> Court { Court { ..court, color } }

test "a color's total leaves out what's shared and what's broken" {
  // The red court shares its top line, and each of its ends stops 50 mm short of that.
  red = Court { ..box(2000, 0, 4000, 3000), color: :red, line_width: mm(80) }
  courts = [box(0, 0, 10_000, 5000), red, box(20_000, 0, 1000, 1000)]
  expect color_totals(courts, lines_of(courts)) == [
    ColorTotal { color: :black, amount: Amount { length: mm(34_000), area: mm(34_000) * mm(50) } },
    ColorTotal { color: :red, amount: Amount { length: mm(9900), area: mm(9900) * mm(80) } },
  ]
}

test "coats go from the lowest rank up, and a color is only combined with its neighbors" {
  colors = [Color.red, :blue, :red, :red]
  courts = List.filled_by(4, rank => colored(box(rank * 2000, 0, 1000, 1000), colors[rank]))
  expect painting_order(courts, lines_of(courts))
      .map(coat => (coat.color, coat.ranks.from, whole_mm(coat.amount.length)))
    == [(:red, 2, 8000), (:blue, 1, 4000), (:red, 0, 4000)]
}
