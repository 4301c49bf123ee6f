// Wording that the warnings, the panels and the sheet have in common.

// Gives "a", "a and b", or "a, b and c".
pub fn in_words(items: [Text]) -> Text {
  last = items.last() else panic("nothing to list")
  if items.size == 1 { last } else { "{items[..items.size - 1].join(", ")} and {last}" }
}
