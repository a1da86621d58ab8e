// The belt above the chart, which brings each part under the gauge.
import icons { Icon }
import ../rules/batch { Batch }
import ../rules/rule { Reading }
import ../rules/station { Station, in_sigmas }
import ../words/sheet_words { measurement }

pub view Conveyor(
  number: Int,
  station: Station,
  batch: Batch?,
  shown: [Reading],
  length: Size,
  is_stopped: Bool,
) {
  latest = shown.last() else return

  <div class="conveyor" class.stopped={is_stopped} class.own={batch is not none}>
    <div class="job">
      <span class="lamp"></span>
      <div>
        if batch is some(own) {
          <h2>"Chart {number}: {own.sheet_name}"</h2>
          <p>"Batch {own.number}{if own.unit.is_empty() { "" } else { ", {own.unit}" }}"</p>
        } else {
          <h2>"Chart {number}: {station.title}"</h2>
          <p>"{station.measure}, {station.unit}"</p>
        }
      </div>
    </div>
    <div class="belt" aria-hidden="true">
      <div class="parts" style.translate="{-100.0 * (F64(shown.size) - 0.5) / F64(length)}%">
        for part in 0..length {
          <span class.measured={part < shown.size}>
            <Icon name={if batch is none { part_icon(station) } else { icons.package }}/>
          </span>
        }
      </div>
      <div class="gantry"></div>
    </div>
    <p class="gauge" role="status">
      <small>"Point {shown.size} of {length}"</small>
      " "
      if batch is some(own) {
        // Tenths of a standard deviation would round a point onto a line.
        <b>{measurement(own, shown.size - 1)}</b>
      } else {
        <b>"{station.figure(latest)} {station.unit}"</b>
        " "
        <small>{in_sigmas(latest)}</small>
      }
    </p>
  </div>
}

fn part_icon(station: Station) -> icons.Drawing {
  match station {
    :gears => icons.settings
    :bottles => icons.milk
    :nuts => icons.bolt
    :biscuits => icons.cookie
    :cells => icons.battery_full
    :tablets => icons.pill
  }
}
