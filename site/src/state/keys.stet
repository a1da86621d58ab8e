// The drill's keyboard shortcuts.
import widgets/shortcuts { Command }
import ./drill
import ./navigation

pub type Step = next_point | feed | stop | resume | submit | next_chart

var listener = shortcuts.Listener()

// Only the commands that apply now are listed, so the list is also the help that's shown.
pub live commands: List<Command<Step>> = match drill.current.phase {
  :watching if drill.current.is_all_shown() => [
    Command { id: :submit, label: "Pass the batch", keys: "p" },
    Command { id: :stop, label: "Stop the line", keys: "s" },
  ]
  :watching => [
    Command { id: :next_point, label: "Next point", keys: "n" },
    Command { id: :stop, label: "Stop the line", keys: "s" },
    Command { id: :feed, label: "Auto-feed", keys: "a" },
  ]
  :picking(_) => [
    Command { id: :submit, label: "Check my call", keys: "c" },
    Command { id: :resume, label: "Restart line", keys: "escape" },
  ]
  :marked(_, _) => [Command { id: :next_chart, label: "Next chart", keys: "n" }]
}

pub fn press(event: KeyEvent) {
  // A key that's held down would race through a chart before anyone could read it.
  if navigation.screen != :drill or event.repeat { return }

  step = @listener.press(event, @commands) else return
  match step {
    :next_point => drill.show_next()
    :feed => drill.toggle_feed()
    :stop => drill.stop()
    :resume => drill.resume()
    :submit => drill.submit()
    :next_chart => drill.next_chart()
  }
}
