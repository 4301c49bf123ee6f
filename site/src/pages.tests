// What the tests of the page have in common.
import json
import test_tabs { BrowserTab, css, open_blank_tab }
import ./rules/court { Court, Dimension }
import ./rules/samples { box, plan_of }

// The figures in the tests are worked out by hand from these two. Alone, they take 60 m of black
// and 28 m of red.
pub const hall = Court {
  ..box(2000, 2000, 20_000, 10_000),
  name: "Hall",
  clear_at_ends: 2000,
  clear_at_sides: 1000,
}

pub const tag = Court {
  ..box(10_000, 8000, 8000, 6000),
  name: "Tag",
  color: :red,
  width: Dimension { least: 5000, size: 6000, most: 10_000 },
}

pub fn open_with(courts: [Court]) -> BrowserTab {
  tab = open_blank_tab()
  tab.visit("/")
  tab.store(:local, "plan", json.encode(plan_of(courts)))
  tab
}

// The path that's drawn on the floor in this color.
pub fn drawn(tab: BrowserTab, court: Court) -> Text? {
  tab.attribute(css("#floor .paintwork [stroke='{court.color.css}']"), "d")
}
