// Two fingers on the floor, on a phone. A finger's place is in pixels, from the frame's corner.
import test_tabs { BrowserTab, css, wait }
import ./pages { open_plan, saved }
import ./rules/example
import ./rules/plan { Plan }

with test_tabs

const frame = css("#frame")

fn open_phone(plan: Plan) -> BrowserTab {
  tab = open_plan(plan)
  tab.resize(390, 800)
  tab
}

// How far the floor is zoomed in.
fn scale(tab: BrowserTab) -> F64 {
  tab.bounding_box(css("#floor")).width / tab.bounding_box(frame).width
}

fn paint(tab: BrowserTab) -> List<Text> { tab.texts(css(".totals li")) }

test "two fingers on a court zoom in, and put back what the first had slid" {
  set_time_limit(120s)
  tab = open_phone(example.plan())
  (plan, before) = (tab.stored(:local, "plan"), paint(tab))

  // A meter is about 10 pixels.
  tab.finger_down(frame, 195.0, 150.0)
  for slide in [0.0, 20.0].first_items(each(1, 2)) {
    tab.finger_move(frame, 195.0 - slide, 150.0)
    expect (paint(tab) == before) == (slide == 0.0)
  }

  tab.finger_down(frame, 215.0, 150.0, finger: 2)
  expect paint(tab) == before
  tab.finger_move(frame, 155.0, 150.0)
  tab.finger_move(frame, 255.0, 150.0, finger: 2)
  (lifted, left) = each((1, 2), (2, 1))
  tab.finger_up(finger: lifted)
  tab.finger_move(frame, 200.0, 200.0, finger: left)
  expect paint(tab) == before
  tab.finger_up(finger: left)
  wait(1s)
  expect scale(tab) > 2.0
  expect tab.stored(:local, "plan") == plan and tab.is_disabled("Undo")
}

test "one finger slides a court again once both are lifted" {
  tab = open_phone(example.plan())
  tab.finger_down(frame, 195.0, 150.0)
  tab.finger_down(frame, 215.0, 150.0, finger: 2)
  if each(true, false) {
    tab.cancel_touch()
  } else {
    tab.finger_up()
    tab.finger_up(finger: 2)
  }

  tab.finger_down(css("#floor"), 19_500.0, 12_000.0)
  tab.finger_move(css("#floor"), 19_500.0, 14_000.0)
  tab.finger_up()
  expect saved(tab, "Basketball").map(it => it.1) == 6500
}
