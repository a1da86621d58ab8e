// What the drill has learned about whoever's turn it is.
import ../rules/habits { Tally, mean_lateness }
import ../rules/marking { grace_points }
import ../rules/member { Member }
import ../rules/rule { Rule }
import ../state/navigation
import ../words/habit_words { advice, lateness_text, tally_text, tendency_title }
import ./habit_map { HabitMap }
import ./report_tables { Logbook, RuleTable }

pub view ReportScreen(learner: Member, rules: [Rule]) {
  <div class="screen">
    <header>
      <hgroup>
        <h2>"Report for {learner.name}"</h2>
        if not learner.log.is_empty() {
          <p>"From the latest {learner.log.size.with_noun("chart", "charts")}."</p>
        }
      </hgroup>
    </header>
    if learner.log.is_empty() {
      <div class="panel empty">
        <p>
          "Finish a few charts, and this will show whether you chase noise or overlook slow changes."
        </p>
        <button class="primary" on.click={navigation.go_to(:drill)}>"Go to the drill"</button>
      </div>
    } else {
      <div class="overview">
        <Diagnosis learner={learner}/>
        <div class="panel"><HabitMap members={[learner]}/></div>
      </div>
      <section class="panel">
        <h3 class="eyebrow">"By active rule"</h3>
        <RuleTable rules={rules} log={learner.log}/>
      </section>
      <section class="panel">
        <h3 class="eyebrow">"Logbook"</h3>
        <Logbook log={learner.log}/>
      </section>
    }
  </div>
}

view Diagnosis(learner: Member) {
  live habits = learner.habits()

  <section class="panel diagnosis">
    <h3>{tendency_title(@habits.tendency())}</h3>
    <p>{advice(@habits.tendency())}</p>
    <dl>
      <Meter label="False alarms" tally={@habits.quiet}/>
      <Meter label="Slow changes overlooked" tally={@habits.slow}/>
      <Meter label="Spikes overlooked" tally={@habits.sudden}/>
      <div>
        <dt>"Average points late"</dt>
        <dd>{lateness_text(mean_lateness(learner.log))}</dd>
      </div>
    </dl>
    <small>
      "False alarms are out of the charts that had shown no signal. A signal is overlooked if you pass it, stop more than {grace_points} points late, or select the wrong points."
    </small>
  </section>
}

view Meter(label: Str, tally: Tally) {
  <div class.habit={tally.is_habit()}>
    <dt>{label}</dt>
    <dd>
      {tally_text(tally)}
      <span class="bar"><i style.width="{100 * tally.wrong / max(1, tally.out_of)}%"></i></span>
    </dd>
  </div>
}
