// Keeps the courts' and the fixtures' names apart.

// The name itself if it isn't taken, or else the first that's free, counting up from it.
pub fn first_free(name: Str, taken: [Text]) -> Text {
  var free: Text = name
  while taken.has(free) { free = counted_up(free) }
  free
}

// It adds one as on paper, since a name can end in more digits than an Int holds.
fn counted_up(name: Str) -> Text {
  stem = name.trim_end_chars(ascii_set("9"))
  zeros = "0".repeat(name.size - stem.size)
  if stem.last_bytes(1).to_int() is some(digit) {
    return "{stem.first_bytes(stem.size - 1)}{digit + 1}{zeros}"
  }

  if zeros.is_empty() { "{name} 2" } else { "{stem}1{zeros}" }
}
