import test_tabs { BrowserTab, css, wait }
import ../pages { hall, open_example_with, open_plan, open_with, tag }
import ../rules/fixture { pillar }
import ../rules/samples { placed, plan_of }
import ../rules/ticks { mm }

with test_tabs

test "the selected court shows its distances from the walls, and its clear space" {
  tab = open_with([Court { ..hall, left: mm(3000), top: mm(1500) }, tag])
  tab.click("Hall")
  expect tab.texts(css(".dimensions text")) == ["3 m", "20 m", "11 m", "1.5 m", "10 m", "12.5 m"]
  space = ["x", "y", "width", "height"].filter_map(
    name => tab.attribute(css("#floor .clear-space"), name)
  )
  expect space == ["1000", "500", "24000", "12000"]
}

test "the selected court shows the lines that it borrows" {
  tab = open_with([hall, Court { ..tag, left: mm(14_000) }])
  tab.click("Tag")
  expect tab.attribute(css(".borrowed"), "d") == "M22000 8000L22000 12000"
}

// Each figure is wholly in the picture, and clear of all the others.
fn expect_readable(tab: BrowserTab, picture: Str) {
  frame = tab.bounding_box(css(picture))
  boxes = [1, 2].flat_map(
    ruler => [1, 2, 3].map(
      figure => tab.bounding_box(
        css("{picture} g:nth-child({ruler} of .dimensions) text:nth-of-type({figure})")
      )
    )
  )

  for index, box in boxes {
    expect frame.x <= box.x and box.x + box.width <= frame.x + frame.width
    expect frame.y <= box.y and box.y + box.height <= frame.y + frame.height
    for other in boxes[..index] {
      across = max(box.x - other.x - other.width, other.x - box.x - box.width)
      down = max(box.y - other.y - other.height, other.y - box.y - box.height)
      expect max(across, down) >= 2.0
    }
  }
}

fn expect_readable_on_both_screens(tab: BrowserTab) {
  for (width, height) in [(1440, 900), (360, 740)] {
    tab.resize(width, height)
    wait(1s)
    expect_readable(tab, "#floor")
  }
}

test "the figures for a pillar near the walls can be read, on a laptop and on a phone" {
  tab = open_example_with([placed(pillar, 800, 2400)])
  tab.click("Pillar")
  expect tab.texts(css(".dimensions text"))
    == ["0.8 m", "0.4 m", "32.8 m", "2.4 m", "0.4 m", "21.2 m"]
  expect_readable_on_both_screens(tab)
}

test "so can those for a pillar in a corner, in either units" {
  (left, top) = each((50, 50), (33_550, 23_550))
  tab = open_plan(Plan {
    ..plan_of([], [placed(pillar, left, top)]),
    units: each(:metric, :imperial),
  })

  tab.click("Pillar")
  expect_readable_on_both_screens(tab)
}

test "a figure that has room is at the middle of what it measures" {
  tab = open_with([hall])
  tab.click("Hall")
  expect ["20 m", "10 m"].filter_map(it => tab.attribute(css(".dimensions text", text: it), "x"))
    == ["12000", "-7000"]
}
