// Adds a rule or edits one, with a picture that follows the settings.
import widgets/dialog
import ../rules/draft { Draft }
import ../rules/odds { chance_of_signal }
import ../rules/rule { Kind, Rule, longest_length, shortest_length, widest_cluster }
import ../state/saved
import ../words/rule_words { about_percent, definition, refusal_text }
import ./sparkline { RulePicture }

pub view RuleDialog(original: Rule?, on.close) {
  var draft = if original is some(rule) { Draft.of(rule) } else { Draft {} }
  live rule = @draft.rule()
  live chance = chance_of_signal([@rule])
  live refusal = saved.rulebook.refusal_of(@rule, original)
  live heading = if original is none { "Add a rule" } else { "Edit the rule" }

  fn save() {
    if @refusal is not none { return }
    saved.put_rule(@rule, original)
    on.close()
  }

  <dialog.Dialog aria-label={@heading} on.close={on.close()}>
    <form on.submit={save()}>
      <h2>{@heading}</h2>
      <label>
        "Pattern"
        <select value={edit @draft.kind}>
          for kind in Kind.all { <option value={kind.name}>{kind.title}</option> }
        </select>
      </label>
      <Settings draft={edit @draft}/>
      <figure>
        <RulePicture rule={@rule}/>
        <figcaption role="status">
          <b>{definition(@rule)}</b>
          " Ordinary scatter does this on {about_percent(@chance)} of charts."
        </figcaption>
      </figure>
      if @refusal is some(reason) {
        <p class="alert warning" role="alert">{refusal_text(reason)}</p>
      }
      <footer>
        <button type="button" on.click={on.close()}>"Cancel"</button>
        <button class="primary" disabled={@refusal is not none}>"Save"</button>
      </footer>
    </form>
  </dialog.Dialog>
}

view Settings(edit draft: Draft) {
  match @draft.kind {
    :spike => <label>
      "Beyond"
      <select value={edit @draft.limit}>
        <option value="2">"2σ, the warning lines"</option>
        <option value="3">"3σ, the control limits"</option>
      </select>
    </label>
    :cluster => {
      <label>
        "Points in a row"
        <input type="range" min="3" max={widest_cluster} value={edit @draft.among}/>
      </label>
      <label>
        "How many of them"
        <input type="range" min="2" max={@draft.among} value={edit @draft.needed}/>
      </label>
      <label>
        "Beyond"
        <select value={edit @draft.zone}>
          <option value="1">"1σ"</option>
          <option value="2">"2σ"</option>
        </select>
      </label>
    }
    :run | :climb | :zigzag | :hugging | :straddle => <label>
      "Points in a row"
      <input type="range" min={shortest_length} max={longest_length} value={edit @draft.length}/>
    </label>
  }
}
