import ../rules/station
import ../state/drill
import ./control_chart { ControlChart }
import ./controls { PickControls, WatchControls }
import ./conveyor { Conveyor }
import ./picker { Picker }

pub view DrillScreen() {
  live place = station.for_chart(drill.number)
  live shown = drill.current.shown()
  live is_stopped = drill.current.phase is :picking(_) | :marked(:stop(_), _)

  <section class="bench" aria-label="The line">
    <Conveyor number={drill.number} station={@place} shown={@shown} is_stopped={@is_stopped}/>
    <ControlChart station={@place} shown={@shown}>
      if drill.current.phase is :picking(picks) {
        <Picker
          shown={@shown}
          picks={picks}
          on.sweep={drill.set_picked(value.from, value.to, value.is_picked)}
        />
      }
    </ControlChart>
    match drill.current.phase {
      :watching => <WatchControls/>
      :picking(picks) => <PickControls pick_count={picks.size}/>
      :marked(_, _) => <button on.click={drill.deal()}>"Next chart"</button>
    }
  </section>
}
