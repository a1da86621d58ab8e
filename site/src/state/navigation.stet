import ./drill

pub table Screen | label: Str {
  drill          | "Drill"
  rulebook       | "Rules"
  sheets         | "Sheets"
  report         | "Report"
  circle         | "Circle"
}

pub var screen = Screen.drill

pub fn go_to(next: Screen) {
  drill.pause_feed()
  @screen = next
}
