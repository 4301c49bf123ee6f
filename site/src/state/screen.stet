// Which of the page's two screens is showing.
import ./pointer
import ./typing

pub table Screen | label: Str {
  plan           | "Floor plan"
  sheet          | "Painter's sheet"
}

pub var showing = Screen.plan

pub fn show(screen: Screen) {
  pointer.cancel_drag()
  @showing = screen
}

pub action print() {
  skip if running

  show(:sheet)
  await next_draw()
  Window.print()
}

// The browser's own Print command gets the sheet too.
task show_sheet_to_printer {
  loop {
    await Window.wait_for(["beforeprint"])
    await typing.finish()
    show(:sheet)
  }
}
