// Where the circle decides what counts as a signal.
import icons { Icon }
import ../rules/odds { chance_of_signal }
import ../rules/rule { Rule, kind_of }
import ../rules/rulebook { Listing, Preset, Rulebook }
import ../rules/sketch { chart_length }
import ../state/saved
import ../state/undoable
import ../words/rule_words { about_percent, definition, refusal_text }
import ./rule_dialog { RuleDialog }
import ./sparkline { RulePicture }

type Editor = closed | adding | editing(Rule)

pub view RulebookScreen() {
  var editor = Editor.closed
  live chance = chance_of_signal(saved.rules)

  <div class="screen">
    <header>
      <hgroup>
        <h2>"What counts as a signal"</h2>
        <p>
          "Charts are marked by the rules that are switched on. Changing those deals a new chart, and restarts unanswered batches."
        </p>
      </hgroup>
      <div class="segmented" role="group" aria-label="Presets">
        for preset in Preset.all {
          <button
            aria-pressed={saved.rulebook == Rulebook.of(preset)}
            on.click={undoable.use_preset(preset)}
          >
            {preset.label}
          </button>
        }
      </div>
      <button class="primary" on.click={@editor = :adding}>
        <Icon name={icons.plus}/>"Add a rule"
      </button>
    </header>
    <div class="panel odds">
      <div class="hundred" aria-hidden="true">
        for chart in 0..100 { <i class.hit={chart < @chance}></i> }
      </div>
      <p>
        <strong>
          "With nothing wrong, {about_percent(@chance)} of charts still show a signal."
        </strong>
        "That's how often {chart_length} points of ordinary scatter meet one of these rules by chance. More rules catch more changes, and stop the line for nothing more often."
      </p>
    </div>
    <ul class="listings" tabindex="-1">
      for listing in saved.rulebook.listings key listing.rule {
        <ListingCard listing={listing} on.revise={@editor = :editing(listing.rule)}/>
      }
    </ul>
    match @editor {
      :closed => {}
      :adding => <RuleDialog original={none} on.close={@editor = :closed}/>
      :editing(rule) => <RuleDialog original={rule} on.close={@editor = :closed}/>
    }
  </div>
}

view ListingCard(listing: Listing, on.revise) {
  live rule = listing.rule
  live words = definition(@rule)
  live chance = chance_of_signal([@rule])
  live is_needed = saved.rulebook.is_last_active(@rule)

  <li class="panel listing" class.off={not listing.is_active}>
    <label>
      <h3>{kind_of(@rule).title}</h3>
      <input
        type="checkbox"
        role="switch"
        aria-label={@words}
        checked={listing.is_active}
        disabled={@is_needed}
        on.change={saved.set_active(@rule, checked)}
      />
    </label>
    <div class="picture"><RulePicture rule={@rule}/></div>
    <p>
      <b>{@words}</b>" "{if @is_needed { refusal_text(:last_active) } else { kind_of(@rule).cause }}
    </p>
    <footer>
      <small>"By chance: {about_percent(@chance)} of charts"</small>
      <button
        class="ghost icon small"
        aria-label="Edit {@words}"
        data-tip="Edit"
        on.click={on.revise()}
      >
        <Icon name={icons.pencil}/>
      </button>
      <button
        class="ghost icon small"
        aria-label="Remove {@words}"
        data-tip="Remove"
        disabled={@is_needed}
        on.click={undoable.remove_rule(@rule)}
      >
        <Icon name={icons.trash_2}/>
      </button>
    </footer>
  </li>
}
