// What the learner keeps in view while drilling: the rules, and how the last few charts went.
import icons { Icon }
import widgets/shortcuts
import ../rules/habits { Entry, streak }
import ../rules/rule { Rule }
import ../state/keys
import ../words/rule_words { definition, title }
import ../words/verdict_words { headline, tone }
import ./sparkline { RulePicture }

const recent_count = 8

pub view RuleCard(rules: [Rule], is_made_up: Bool) {
  <section class="panel">
    <h2 class="eyebrow">"Stop the line for"</h2>
    <ul class="rules">
      for rule in rules key rule {
        <li>
          <RulePicture rule={rule}/>
          <p><b>{title(rule)}</b>" "{definition(rule)}</p>
        </li>
      }
    </ul>
    <p class="hint">
      if is_made_up {
        "σ is one standard deviation of ordinary scatter. The limits are at 3σ."
      } else {
        "σ is a third of the way from the center line to a limit."
      }
    </p>
  </section>
}

pub view RecentCalls(log: [Entry]) {
  <section class="panel">
    <h2 class="eyebrow">"Recent calls"</h2>
    <ol class="calls">
      for entry in log[max(0, log.size - recent_count)..] key entry.number {
        label = "Chart {entry.number}: {headline(entry.verdict)}"
        <li class="call-{tone(entry.verdict)}" aria-label={label} data-tip={label}>
          <Icon name={if entry.verdict.is_right() { icons.check } else { icons.x }}/>
        </li>
      }
      for _place in log.size..recent_count { <li aria-hidden="true"></li> }
    </ol>
    <p class="hint streak">
      if log.is_empty() {
        "Some charts hold a signal, and some only look as if they do."
      } else if streak(log) == 0 {
        "The next right call starts a streak."
      } else {
        "{streak(log)} right in a row{if streak(log) == log.size and log[0].number > 1 { ", or more" } else { "" }}."
      }
    </p>
  </section>
}

pub view KeyCard(is_picking: Bool, is_made_up: Bool) {
  <section class="panel keys">
    <h2 class="eyebrow">"Keys"</h2>
    <shortcuts.Sheet commands={keys.commands}/>
    if is_picking {
      <p class="hint">
        "The arrows move between points, Space selects one, and Shift with an arrow selects more."
      </p>
    } else if not is_made_up {
      <p class="hint">
        "To read any point's figure, point at it, or Tab to the chart and use the arrows."
      </p>
    }
  </section>
}
