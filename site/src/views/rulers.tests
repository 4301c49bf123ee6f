fn span(from: Int, to: Int) -> Span { Span { from, to } }

test "spans are spread out only as far as they need to be" {
  room = span(0, 100)
  expect spread_out([span(5, 25), span(40, 60)], room) == [span(5, 25), span(40, 60)]
  expect spread_out([span(-5, 15), span(0, 20), span(50, 70)], room)
    == [span(0, 20), span(20, 40), span(50, 70)]
  expect spread_out([span(30, 50), span(80, 100), span(85, 105)], room)
    == [span(30, 50), span(60, 80), span(80, 100)]
  expect spread_out([span(0, 60), span(0, 60)], room) == [span(-10, 50), span(50, 110)]
}
