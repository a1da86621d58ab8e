// The belt above the chart, which brings each part under the gauge.
import icons { Icon }
import ../rules/rule { Reading }
import ../rules/sketch { chart_length }
import ../rules/station { Station, in_sigmas }

pub view Conveyor(number: Int, station: Station, shown: [Reading], is_stopped: Bool) {
  latest = shown.last() else return

  <div class="conveyor" class.stopped={is_stopped}>
    <div class="job">
      <span class="lamp"></span>
      <div>
        <h2>"Chart {number}: {station.title}"</h2>
        <p>"{station.measure}, {station.unit}"</p>
      </div>
    </div>
    <div class="belt" aria-hidden="true">
      <div class="parts" style.translate="{-100.0 * (F64(shown.size) - 0.5) / F64(chart_length)}%">
        for part in 0..chart_length {
          <span class.measured={part < shown.size}><Icon name={part_icon(station)}/></span>
        }
      </div>
      <div class="gantry"></div>
    </div>
    <p class="gauge" role="status">
      <small>"Point {shown.size} of {chart_length}"</small>
      " "
      <b>"{station.figure(latest)} {station.unit}"</b>
      " "
      <small>{in_sigmas(latest)}</small>
    </p>
  </div>
}

fn part_icon(station: Station) -> icons.Drawing {
  match station {
    :gears => icons.settings
    :bottles => icons.milk
    :nuts => icons.bolt
    :biscuits => icons.cookie
    :cells => icons.battery_full
    :tablets => icons.pill
  }
}
