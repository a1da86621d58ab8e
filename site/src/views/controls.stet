// The buttons under the chart. They're laid out so that one press too many doesn't give an answer.
import icons { Icon }
import ../state/drill

pub view WatchControls() {
  live is_at_end = drill.current.is_all_shown()
  live is_made_up = drill.batch is none

  <div class="controls">
    <div class="prompt">
      if @is_at_end {
        <p>
          <strong>"That's the whole batch."</strong>
          "Pass it if no listed rule was ever met. If one was, you can still stop."
        </p>
        // The last point may come just as someone presses, so this takes no other button's place.
        <button class="pass" on.click={drill.submit()}>
          <Icon name={icons.check}/>"Pass the batch"
        </button>
      } else {
        <p>
          <strong>
            if @is_made_up { "Signal, or ordinary scatter?" } else { "Is there a signal?" }
          </strong>
          "Reveal the points, and stop the line as soon as a listed rule is met."
        </p>
      }
    </div>
    <div class="buttons">
      <button aria-pressed={drill.is_feeding} disabled={@is_at_end} on.click={drill.toggle_feed()}>
        <Icon name={if drill.is_feeding { icons.pause } else { icons.play }}/>
        "Auto-feed"
      </button>
      <button class="primary" id="next-point" disabled={@is_at_end} on.click={drill.show_next()}>
        <Icon name={icons.step_forward}/>
        "Next point"
      </button>
      <button class="stop" on.click={drill.stop()}><Icon name={icons.hand}/>"Stop the line"</button>
    </div>
  </div>
}

pub view PickControls(pick_count: Size) {
  <div class="controls">
    <div class="prompt">
      <p>
        <strong>"Which points justify the stop?"</strong>
        "Click them, or drag across several. "
        <span class="picked" role="status">"{pick_count} selected."</span>
      </p>
    </div>
    <div class="buttons">
      <button on.click={drill.resume()}><Icon name={icons.undo_2}/>"Restart line"</button>
      <button
        disabled={pick_count == 0}
        on.click={drill.set_picked(0, drill.current.shown_count, false)}
      >
        <Icon name={icons.eraser}/>
        "Clear"
      </button>
      <button class="primary" disabled={pick_count == 0} on.click={drill.submit()}>
        <Icon name={icons.clipboard_check}/>
        "Check my call"
      </button>
    </div>
  </div>
}
