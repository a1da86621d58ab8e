import ../rules/station
import ../state/drill
import ../state/saved
import ./annotations { Bands, Legend, Marks }
import ./control_chart { ControlChart }
import ./controls { PickControls, WatchControls }
import ./conveyor { Conveyor }
import ./debrief { Debrief }
import ./exact_marks { ExactLegend, FigureTags }
import ./picker { Picker }
import ./reader { Reader, Readout }
import ./sheet_choice { SheetChoice }
import ./sidebar { KeyCard, RecentCalls, RuleCard }
import ./welcome { Welcome }

pub view DrillScreen() {
  <div class="drill">
    <Bench/>
    <aside>
      <RuleCard rules={drill.current.rules()} is_made_up={drill.batch is none}/>
      <RecentCalls log={saved.learner.log}/>
      <KeyCard is_picking={drill.current.phase is :picking(_)} is_made_up={drill.batch is none}/>
    </aside>
  </div>
}

view Bench() {
  live place = station.for_chart(drill.number)
  live shown = drill.current.shown()
  live review = drill.current.review()
  live is_stopped = drill.current.phase is :picking(_) | :marked(:stop(_), _)
  live has_sheets = not saved.binder.sheets.is_empty()

  // The point whose figure is being read. It's the latest, until another is pointed at.
  var pointed: Size? = none
  live cursor: Size = if @pointed is some(point) and point < @shown.size {
    point
  } else {
    @shown.size - 1
  }

  task read_latest {
    restart on drill.number, drill.batch

    @pointed = none
  }

  <section
    class="bench"
    class.has-sheets={@has_sheets}
    class.own={drill.batch is not none}
    aria-label="The line"
  >
    if @has_sheets { <SheetChoice/> }
    <Conveyor
      number={drill.number}
      station={@place}
      batch={drill.batch}
      shown={@shown}
      length={drill.current.length()}
      is_stopped={@is_stopped}
    />
    <ControlChart
      station={@place}
      batch={drill.batch}
      shown={@shown}
      length={drill.current.length()}
    >
      view behind() {
        if @review is some(review) { <Bands review={review}/> }
      }
      view above() {
        if @review is some(review) { <Marks review={review}/> }
      }
      if drill.current.phase is :picking(picks) {
        <Picker
          shown={@shown}
          batch={drill.batch}
          picks={picks}
          on.sweep={drill.set_picked(value.from, value.to, value.is_picked)}
          on.read={@pointed = value}
        />
      } else if drill.batch is some(own) {
        <Reader batch={own} cursor={@cursor} on.read={@pointed = value}/>
      } else if drill.number == 1
          and @shown.size == 1
          and @review is none
          and not drill.is_feeding {
        <Welcome/>
      }
      if (@review?.chart.batch else drill.batch) is some(known) {
        <FigureTags batch={known} shown_count={@shown.size}/>
      }
    </ControlChart>
    if drill.batch is some(own) {
      <Readout batch={own} point={@cursor}/>
      <ExactLegend/>
    }
    if @review is some(review) {
      <Legend review={review}/>
      <Debrief review={review} is_return={drill.is_return} on.next={drill.next_chart()}/>
    } else if drill.current.phase is :picking(picks) {
      <PickControls pick_count={picks.size}/>
    } else {
      <WatchControls/>
    }
  </section>
}
