import ./stroke { strokes_of }
import ./ticks { mm }

fn line_length(court: Court) -> Int { strokes_of([court]).sum(stroke => stroke.span.length()) }

expect line_length(volleyball) == mm(2 * 18_000 + 5 * 9000)
expect line_length(badminton) == mm(4 * 13_400 + 6 * 6100 + 2 * 4720)

test "every marking stays on its court, even at the smallest size" {
  var court = all[each(0..all.size)]
  court.length.size = court.length.least
  court.width.size = court.width.least
  for stroke in strokes_of([court]) {
    for along in stroke.span.from..=stroke.span.to by mm(100) {
      expect court.bounds().widened(mm(1)).has(stroke.point_at(along))
    }
  }
}
