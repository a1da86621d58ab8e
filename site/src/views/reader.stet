// Lets the learner read any shown point's figure. As in the picker, each point has a button as tall
// as the chart.
import widgets/list_keys
import ../rules/batch { Batch }
import ../rules/sketch { chart_length }
import ../words/rule_words { point_text }

pub view Reader(batch: Batch, cursor: Size, on.read: Size) {
  fn move_cursor(event: KeyEvent) {
    move = list_keys.move_for(event.key, :row) else return
    next = list_keys.item_after(move, cursor, batch.figures.size, :stop, _ => true) else return
    event.prevent_default()
    on.read(next)
    Window.focus("read-{next}")
  }

  <div class="reader" role="group" aria-label="Points to read" on.keydown={move_cursor(event)}>
    for point in 0..batch.figures.size {
      <button
        class="plain"
        class.read={point == cursor}
        id="read-{point}"
        style.width="{100.0 / F64(chart_length)}%"
        aria-label={point_text(batch, point)}
        tabindex={if point == cursor { 0 } else { -1 }}
        on.pointerenter={on.read(point)}
        on.click={on.read(point)}
      ></button>
    }
  </div>
}

pub view Readout(batch: Batch, point: Size) {
  <p class="readout">{point_text(batch, point)}</p>
}
