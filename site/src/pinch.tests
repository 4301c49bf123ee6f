// Two fingers on the floor, on a phone. A finger's place is in pixels, from the frame's corner.
import random
import test_tabs { BrowserTab, css, wait }
import ./pages { color_lengths, open_plan, saved }
import ./rules/example
import ./rules/fixture { Fixture, pillar }
import ./rules/plan { Plan }
import ./rules/samples { box, placed, plan_of }
import ./rules/ticks { mm }

with test_tabs

const frame = css("#frame")

fn open_phone(plan: Plan) -> BrowserTab {
  tab = open_plan(plan)
  tab.resize(390, 800)
  tab
}

// How far the floor is zoomed in.
fn scale(tab: BrowserTab) -> F64 {
  tab.bounding_box(css("#floor")).width / tab.bounding_box(frame).width
}

test "two fingers on a court zoom in, and put back what the first had slid" {
  set_time_limit(120s)
  tab = open_phone(example.plan())
  (plan, before) = (tab.stored(:local, "plan"), color_lengths(tab))

  // A meter is about 10 pixels.
  tab.finger_down(frame, 195.0, 150.0)
  for slide in [0.0, 20.0].first_items(each(1, 2)) {
    tab.finger_move(frame, 195.0 - slide, 150.0)
    expect (color_lengths(tab) == before) == (slide == 0.0)
  }

  tab.finger_down(frame, 215.0, 150.0, finger: 2)
  expect color_lengths(tab) == before
  tab.finger_move(frame, 155.0, 150.0)
  tab.finger_move(frame, 255.0, 150.0, finger: 2)
  (lifted, left) = each((1, 2), (2, 1))
  tab.finger_up(finger: lifted)
  tab.finger_move(frame, 200.0, 200.0, finger: left)
  expect color_lengths(tab) == before
  tab.finger_up(finger: left)
  wait(1s)
  expect scale(tab) > 2.0
  expect tab.stored(:local, "plan") == plan and tab.is_disabled("Undo")
}

test "one finger slides a court again once both are lifted" {
  tab = open_phone(example.plan())
  tab.finger_down(frame, 195.0, 150.0)
  tab.finger_down(frame, 215.0, 150.0, finger: 2)
  if each(true, false) {
    tab.cancel_touch()
  } else {
    tab.finger_up()
    tab.finger_up(finger: 2)
  }

  tab.finger_down(css("#floor"), 19_500.0, 12_000.0)
  tab.finger_move(css("#floor"), 19_500.0, 14_000.0)
  tab.finger_up()
  expect saved(tab, "Basketball").map(it => it.1) == 6500
}

test "a court stays selected after a pinch that began on it" {
  tab = open_phone(example.plan())
  tab.finger_down(css("#floor"), 19_500.0, 12_000.0)
  wait(100ms)
  tab.finger_down(frame, 100.0, 150.0, finger: 2)
  tab.finger_up()
  tab.finger_up(finger: 2)
  expect tab.texts(css(".tag.selected")) == ["Basketball"]
}

test "a finger that's lifted while the sheet shows doesn't make the next one a pinch" {
  tab = open_phone(example.plan())
  tab.finger_down(css("#floor"), 19_500.0, 12_000.0, finger: 2)
  tab.set_printing(true)
  tab.set_printing(false)
  tab.finger_up(finger: 2)
  tab.click("Floor plan")
  tab.finger_down(css("#floor"), 19_500.0, 12_000.0)
  tab.finger_move(css("#floor"), 19_500.0, 14_000.0)
  tab.finger_up()
  expect saved(tab, "Basketball").map(it => it.1) == 6500
}

type Cell = Int where 0 <= it <= 3

// Each finger has a column of its own. The top row is bare floor, the bottom one is on a fixture,
// and those between are on a court.
fn place(finger: Int, row: Cell) -> (F64, F64) { (F64(80 * finger), F64(60 + 55 * row)) }

// A finger that's up goes down in this row, and one that's down goes there or is lifted.
type Finger = Int where 1 <= it <= 3
data Step { finger: Finger, row: Cell, lifts: Bool }

// Two fingers go down and spread, and some finger stays down until the end. Returns where the floor
// is by then.
fn gesture(tab: BrowserTab, rows: (Cell, Cell), steps: [Step]) -> List<F64> {
  var down: List<Int> = [1, 2]
  for finger, (x, y) in [place(1, rows.0), place(2, rows.1)] {
    tab.finger_down(frame, x, y, finger: finger + 1)
  }

  for step in [Step { finger: 2, row: rows.1, lifts: false }] + steps {
    (x, y) = place(step.finger, step.row)
    if not down.has(step.finger) {
      tab.finger_down(frame, x, y, finger: step.finger)
      down.push(step.finger)
    } else if step.lifts and down.size > 1 {
      tab.finger_up(finger: step.finger)
      down.retain(it => it != step.finger)
    } else {
      tab.finger_move(frame, x + 50.0, y, finger: step.finger)
    }
  }

  floor = tab.bounding_box(css("#floor"))
  for finger in down { tab.finger_up(finger: finger) }
  [floor.x, floor.y, floor.width]
}

test "whatever is under them, two or more fingers do just what they do on bare floor" {
  set_time_limit(120s)

  // A gesture takes seconds in a browser, so each way to start has one list of steps drawn for it.
  rows: (Cell, Cell) = (each(0, 1, 3), each(0, 2))
  is_zoomed = each(false, true)
  var dice = random.new(10 * rows.0 + rows.1 + if is_zoomed { 100 } else { 0 })
  steps = List.filled_by(5, _ => Step {
    finger: 1 + dice.below(3),
    row: dice.below(4),
    lifts: dice.below(2) == 0,
  })

  full = plan_of(
    [box(1000, 6000, 32_000, 11_000)],
    [Fixture { ..placed(pillar, 0, 17_500), across: mm(34_000), down: mm(4000) }],
  )
  ends = [full, plan_of([])].map(plan => {
    tab = open_phone(plan)
    if is_zoomed {
      // Only what's selected can be picked up while the floor is zoomed in.
      if plan == full { tab.click("Box") }
      tab.click("Zoom in")
      wait(1s)
    }

    end = gesture(tab, rows, steps)
    expect tab.is_disabled("Undo")
    tab.close()
    end
  })

  for i in 0..3 { expect ends[0][i].is_near(ends[1][i], 1.0) }
}
