// Adds a rule or edits one, with a picture that follows the settings.
import ../rules/draft { Draft }
import ../rules/odds { chance_of_signal }
import ../rules/rule { Kind, Rule, longest_length, shortest_length, widest_cluster }
import ../state/saved
import ../words/rule_words { about_percent, definition, refusal_text }
import ./form_dialog { FormDialog }
import ./sparkline { RulePicture }

pub view RuleDialog(original: Rule?, on.close) {
  var draft = if original is some(rule) { Draft.of(rule) } else { Draft {} }
  live rule = @draft.rule()
  live chance = chance_of_signal([@rule])
  live refusal = saved.rulebook.refusal_of(@rule, original)
  live heading = if original is none { "Add a rule" } else { "Edit the rule" }

  fn save() {
    if @refusal is not none { return }
    saved.put_rule(@rule, original)
    on.close()
  }

  <FormDialog
    heading={@heading}
    problem={@refusal.map(refusal_text)}
    is_blocked={@refusal is not none}
    on.submit={save()}
    on.close={on.close()}
  >
    <label>
      "Pattern"
      <select value={edit @draft.kind}>
        for kind in Kind.all { <option value={kind.name}>{kind.title}</option> }
      </select>
    </label>
    <Settings draft={edit @draft}/>
    <figure>
      <RulePicture rule={@rule}/>
      <figcaption role="status">
        <b>{definition(@rule)}</b>
        " Ordinary scatter does this on {about_percent(@chance)} of charts."
      </figcaption>
    </figure>
  </FormDialog>
}

view Settings(edit draft: Draft) {
  match @draft.kind {
    :spike => <label>
      "Beyond"
      <select value={edit @draft.limit}>
        <option value="2">"2σ, the warning lines"</option>
        <option value="3">"3σ, the control limits"</option>
      </select>
    </label>
    :cluster => {
      <label>
        "Points in a row"
        <input type="range" min="3" max={widest_cluster} value={edit @draft.among}/>
      </label>
      <label>
        "How many of them"
        <input type="range" min="2" max={@draft.among} value={edit @draft.needed}/>
      </label>
      <label>
        "Beyond"
        <select value={edit @draft.zone}>
          <option value="1">"1σ"</option>
          <option value="2">"2σ"</option>
        </select>
      </label>
    }
    :run | :climb | :zigzag | :hugging | :straddle => <label>
      "Points in a row"
      <input type="range" min={shortest_length} max={longest_length} value={edit @draft.length}/>
    </label>
  }
}
