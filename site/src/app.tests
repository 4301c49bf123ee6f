import test_tabs { css, open_tab }
import ./pages { drawn, hall, open_with, tag }

with test_tabs

test "the first visit shows an example" {
  expect open_tab("/").count(css("#floor .paintwork path")) == 5
}

test "the higher-ranked court is drawn whole, and the other breaks where they cross" {
  tab = open_with([hall, tag])
  expect drawn(tab, hall)
    == "M1975 2000L22025 2000M1975 12000L22025 12000"
      + "M2000 1975L2000 12025M22000 1975L22000 12025"
  expect drawn(tab, tag)
    == "M9975 8000L18025 8000M9975 14000L18025 14000"
      + "M10000 7975L10000 11950M10000 12050L10000 14025"
      + "M18000 7975L18000 11950M18000 12050L18000 14025"
}
