// The drill's keyboard shortcuts.
import widgets/shortcuts { Command }
import ./drill
import ./navigation

pub type Step = next_point | feed | stop | resume | submit | next_chart

var listener = shortcuts.Listener()

// Only the commands that apply now are listed, so the list is also the help that's shown.
pub live commands: List<Command<Step>> = match drill.current.phase {
  :watching if drill.current.is_all_shown() => [
    Command { id: :submit, label: "Pass the batch", keys: "p" },
    Command { id: :stop, label: "Stop the line", keys: "s" },
  ]
  :watching => [
    Command { id: :next_point, label: "Next point", keys: "n" },
    Command { id: :stop, label: "Stop the line", keys: "s" },
    Command { id: :feed, label: "Auto-feed", keys: "a" },
  ]
  :picking(_) => [
    Command { id: :submit, label: "Check my call", keys: "c" },
    Command { id: :resume, label: "Restart line", keys: "escape" },
  ]
  :marked(_, _) => [Command { id: :next_chart, label: "Next chart", keys: "n" }]
}

pub fn press(event: KeyEvent) {
  if navigation.screen != :drill { return }

  // The drill's only fields are the lists of members and sheets, which keep the focus once one has
  // been chosen. They would take a letter as the start of a name, and choose another.
  is_letter = event.key.char_count() == 1 and event.key != " " and not event.alt
  if event.in_text_field and is_letter { event.prevent_default() }

  // A key that's held down would race through a chart before anyone could read it.
  if event.repeat { return }

  step = @listener.press(KeyEvent { ..event, in_text_field: false }, @commands) else return
  match step {
    :next_point => drill.show_next()
    :feed => drill.toggle_feed()
    :stop => drill.stop()
    :resume => drill.resume()
    :submit => drill.submit()
    :next_chart => drill.next_chart()
  }
}
