// Lets the learner pick points on a stopped chart. Each point has a button as tall as the chart, so
// a finger only has to find the right column.
import widgets/list_keys
import ../rules/batch { Batch, sigma_of }
import ../rules/rule { Reading }
import ../rules/sketch { chart_length }
import ../rules/station { in_sigmas }
import ../words/rule_words { point_text }
import ./control_chart { down }

// A range of points to pick or unpick.
pub data Sweep { from: Int, to: Int, is_picked: Bool }

pub view Picker(shown: [Reading], batch: Batch?, picks: [Size], on.sweep: Sweep, on.read: Size) {
  // A sweep only counts once the pointer is let go, so one that's interrupted changes nothing.
  var sweep: Sweep? = none
  var cursor: Size = shown.size - 1

  fn looks_picked(point: Size) -> Bool {
    if @sweep is some(range) and min(range.from, range.to) <= point <= max(range.from, range.to) {
      return range.is_picked
    }

    picks.has(point)
  }

  fn begin(point: Size, event: PointerEvent) {
    if event.button != 0 { return }
    @sweep = if event.shift {
      Sweep { from: @cursor, to: point, is_picked: true }
    } else {
      Sweep { from: point, to: point, is_picked: not picks.has(point) }
    }
  }

  fn follow(event: PointerEvent) {
    if edit @sweep is some(range) {
      range.to =
        (event.x / event.width * F64(chart_length)).floor().to_int_clamped(0, shown.size - 1)
    }
  }

  fn finish() {
    range = @sweep.take() else return
    @cursor = range.to
    on.sweep(range)
  }

  fn toggle(point: Size) {
    @cursor = point
    on.sweep(Sweep { from: point, to: point, is_picked: not picks.has(point) })
  }

  fn move_cursor(event: KeyEvent) {
    move = list_keys.move_for(event.key, :row) else return
    next = list_keys.item_after(move, @cursor, shown.size, :stop, _ => true) else return
    event.prevent_default()
    if event.shift { on.sweep(Sweep { from: @cursor, to: next, is_picked: true }) }
    @cursor = next
    Window.focus("point-{next}")
  }

  <div
    class="picker"
    role="group"
    aria-label="Points that justify the stop"
    on.pointermove={follow(event)}
    on.pointerup={finish()}
    on.pointercancel={@sweep = none}
    on.keydown={move_cursor(event)}
  >
    for point, reading in shown key point {
      // The empty on.pointermove makes the button hold the pointer, even outside the chart. A click
      // with no count comes from the keyboard, and so has had no sweep.
      <button
        class="plain"
        id="point-{point}"
        style.width="{100.0 / F64(chart_length)}%"
        aria-label={
          if batch is some(own) {
            point_text(own, point)
          } else {
            "Point {point + 1}, {in_sigmas(reading)}"
          }
        }
        aria-pressed={looks_picked(point)}
        tabindex={if point == @cursor { 0 } else { -1 }}
        autofocus={point == shown.size - 1}
        on.pointerenter={on.read(point)}
        on.focus={on.read(point)}
        on.pointerdown={begin(point, event)}
        on.pointermove={}
        on.click={if event.click_count == 0 { toggle(point) }}
      >
        <span style.top="{down(reading, sigma_of(batch))}%"></span>
      </button>
    }
  </div>
}
