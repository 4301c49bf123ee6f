fn span(from: Int, to: Int) -> Span { Span { from, to } }

expect span(0, 100).without([span(60, 70), span(10, 30), span(20, 40)])
  == [span(0, 10), span(40, 60), span(70, 100)]

expect span(0, 100).without([span(100, 120), span(50, 50)]) == [span(0, 100)]
expect span(0, 100).without([span(-5, 100)]).is_empty()

expect joined([span(30, 40), span(0, 10), span(10, 20), span(25, 25)])
  == [span(0, 20), span(30, 40)]

test "what's cut and what's left add up to the whole" (ends: List<(u8, u8)>) {
  whole = span(20, 200)
  cuts = ends.map(((from, to)) => span(from, to))
  removed = joined(cuts.map(cut => cut.overlap(whole)))
  expect whole.without(cuts).sum(it => it.length()) + removed.sum(it => it.length()) == 180
}
