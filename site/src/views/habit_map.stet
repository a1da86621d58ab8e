// Places people by their two kinds of mistake.
import avatar { Avatar }
import ../rules/habits { fewest_charts }
import ../rules/member { Member }
import ../words/habit_words { tally_text }

// The percentages of false alarms and of slow changes overlooked, where there are enough charts.
fn spot_of(member: Member) -> (Int, Int) {
  (member.habits().quiet.percent() else 0, member.habits().slow.percent() else 0)
}

fn is_provisional(member: Member) -> Bool {
  member.habits().quiet.percent() is none or member.habits().slow.percent() is none
}

pub view HabitMap(members: [Member]) {
  live placed = members.filter(member => member.habits().tendency() != :unknown)
  live spots = Set.of(@placed.map(spot_of))

  <figure class="map">
    <span class="up">"Slow changes overlooked →"</span>
    <div class="field">
      <span class="region overlooks">"Overlooks"</span>
      <span class="region both">"Both"</span>
      <span class="region steady">"Steady"</span>
      <span class="region chases">"Chases noise"</span>
      // People who share a spot stand side by side.
      for spot in @spots key spot {
        <div
          class="spot"
          style.left="{spot.0}%"
          style.bottom="{spot.1}%"
          style.translate="{-spot.0}% 50%"
        >
          for member in @placed if spot_of(member) == spot key member.id { <Pin member={member}/> }
        </div>
      }
    </div>
    <span class="along">"False alarms →"</span>
    <figcaption>
      if @placed.is_empty() {
        "People appear here once their charts show a pattern."
      } else if @placed.any(is_provisional) {
        "A dashed ring means fewer than {fewest_charts} charts of one kind so far."
      } else {
        "The lines are at one chart in three."
      }
    </figcaption>
  </figure>
}

view Pin(member: Member) {
  live habits = member.habits()
  live label = "{member.name}: {tally_text(@habits.quiet)} false alarms, {tally_text(@habits.slow)} slow changes overlooked"

  <span
    class="pin"
    class.provisional={is_provisional(member)}
    role="img"
    aria-label={@label}
    data-tip={@label}
  >
    <Avatar name={member.name}/>
  </span>
}
