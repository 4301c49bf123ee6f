// The button under a list that starts out short. `hidden` is how many rows that leaves out.
pub view ShowMore(hidden: Int, edit shows_all: Bool) {
  if hidden > 0 {
    <button class="ghost small" on.click={@shows_all = not @shows_all}>
      if @shows_all { "Show fewer" } else { "Show {hidden} more" }
    </button>
  }
}
