import ../rules/station
import ../state/drill
import ./control_chart { ControlChart }
import ./conveyor { Conveyor }

pub view DrillScreen() {
  live place = station.for_chart(drill.number)

  <section class="bench" aria-label="The line">
    <Conveyor
      number={drill.number}
      station={@place}
      shown={drill.current.shown()}
      is_stopped={false}
    />
    <ControlChart station={@place} shown={drill.current.shown()}></ControlChart>
    <button class="primary" disabled={drill.current.is_all_shown()} on.click={drill.show_next()}>
      "Next point"
    </button>
  </section>
}
