// Adds up the painted lines: how much of each color, and in what order.
import ./color { Color }
import ./court { Court }
import ./painting { Line }
import ./span { Span }

// `area` is in square ticks.
pub data Amount { length: Int, area: Int }

// The ticks in a line's painted spans. It's worded apart from the code, to share no slip with it.
spec fn ticks_painted(line: Line) -> Int {
  line.painted.sum(span => if span.from < span.to { span.to - span.from } else { 0 })
}

spec fn adds_up(amount: Amount, lines: [Line]) -> Bool {
  amount.length == lines.sum(ticks_painted)
    and amount.area == lines.sum(line => ticks_painted(line) * line.stroke.width)
}

pub fn amount_of(lines: [Line]) -> Amount {
  claim adds_up(result, lines)

  Amount {
    length: lines.sum(line => line.painted_length()),
    area: lines.sum(line => line.painted_length() * line.stroke.width),
  }
}

pub data ColorTotal { key color: Color, amount: Amount }

// A total for each color that a court has, with the highest-ranked first.
pub fn color_totals(courts: [Court], lines: [Line]) -> List<ColorTotal> {
  require lines.all(line => 0 <= line.stroke.rank < courts.size)
  claim every total in result {
    adds_up(total.amount, lines.filter(line => courts[line.stroke.rank].color == total.color))
  }

  // Each line is in just one total, so no paint is left off the order, and none is bought twice.
  claim every line in lines {
    result.any(total => total.color == courts[line.stroke.rank].color)
  }

  claim result.all_distinct(total => total.color)
  claim result.sum(total => total.amount.length) == lines.sum(ticks_painted)

  by_color = lines.group_by(line => courts[line.stroke.rank].color)
  totals = by_color.map((color, own) => ColorTotal { color, amount: amount_of(own) })
  prove every i, entry in by_color.entry_list() {
    totals[i].color == entry.key and adds_up(totals[i].amount, entry.value)
  }

  proof totals_add_up(courts, lines, totals)
  totals
}

// Totals of different colors add up to the paint of the lines that have one of those colors.
proof fn totals_add_up(courts: [Court], lines: [Line], totals: [ColorTotal]) {
  require lines.all(line => 0 <= line.stroke.rank < courts.size)
  require totals.all_distinct(total => total.color)
  require every total in totals {
    adds_up(total.amount, lines.filter(line => courts[line.stroke.rank].color == total.color))
  }

  claim totals.sum(total => total.amount.length)
    == lines
      .filter(line => totals.any(it => it.color == courts[line.stroke.rank].color))
      .sum(ticks_painted)

  if totals.size > 0 { totals_add_up(courts, lines, totals[1..]) }
}

// One pass over the floor with one color, for the courts that have these ranks.
pub data Coat { color: Color, ranks: Span, amount: Amount }

// The lowest rank is painted first, so that wherever paint overlaps, the higher rank's is on top.
// Courts of one color go in one coat, if no other is ranked between them.
pub fn painting_order(courts: [Court], lines: [Line]) -> List<Coat> {
  claim every rank in 0..courts.size { result.count(coat => coat.ranks.has(rank)) == 1 }
  claim every coat in result {
    every rank in 0..courts.size {
      if coat.ranks.has(rank) { courts[rank].color == coat.color }
    }
  }

  claim every later in 0..result.size {
    every earlier in 0..later { result[later].ranks.to <= result[earlier].ranks.from }
  }

  // A coat's amount is the paint of its own courts.
  claim every coat in result {
    adds_up(coat.amount, lines.filter(line => coat.ranks.has(line.stroke.rank)))
  }

  var coats = List<Coat>(), end: Int = courts.size
  while end > 0 {
    color = courts[end - 1].color
    start = (courts[..end].find_last_where(court => court.color != color) else -1) + 1
    ranks = Span { from: start, to: end }
    coats.push(Coat {
      color,
      ranks,
      amount: amount_of(lines.filter(line => ranks.has(line.stroke.rank))),
    })

    end = start
  }

  coats
}
