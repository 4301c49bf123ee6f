// Which of the page's two screens is showing.
pub table Screen | label: Str {
  plan           | "Floor plan"
  sheet          | "Painter's sheet"
}

pub var showing = Screen.plan

pub fn show(screen: Screen) { @showing = screen }

pub action print() {
  skip if running

  @showing = :sheet
  await next_draw()
  Window.print()
}

// The browser's own Print command gets the sheet too.
task show_sheet_to_printer {
  loop {
    await Window.wait_for(["beforeprint"])
    @showing = :sheet
  }
}
