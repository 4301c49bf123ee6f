fn span(from: Int, to: Int) -> Span { Span { from, to } }

expect span(0, 100).without([span(60, 70), span(10, 30), span(20, 40)])
  == [span(0, 10), span(40, 60), span(70, 100)]

expect span(0, 100).without([span(100, 120), span(50, 50)]) == [span(0, 100)]
expect span(0, 100).without([span(-5, 100)]).is_empty()

expect joined([span(30, 40), span(0, 10), span(10, 20), span(25, 25)])
  == [span(0, 20), span(30, 40)]

test "what's cut and what's left add up to the whole" (ends: List<(u8, u8)>) {
  whole = span(20, 200)
  cuts = ends.map(((from, to)) => span(from, to))
  removed = joined(cuts.map(cut => cut.overlap(whole)))
  expect whole.without(cuts).sum(it => it.length()) + removed.sum(it => it.length()) == 180
}

test "spans are spread out only as far as they need to be" {
  room = span(0, 100)
  expect spread_out([span(5, 25), span(40, 60)], room) == [span(5, 25), span(40, 60)]
  expect spread_out([span(-5, 15), span(0, 20), span(50, 70)], room)
    == [span(0, 20), span(20, 40), span(50, 70)]
  expect spread_out([span(30, 50), span(80, 100), span(85, 105)], room)
    == [span(30, 50), span(60, 80), span(80, 100)]
  expect spread_out([span(0, 60), span(0, 60)], room) == [span(-10, 50), span(50, 110)]
}
