// Places people by their two kinds of mistake.
import avatar { Avatar }
import widgets/menus
import ../rules/habits { fewest_charts }
import ../rules/member { Member }
import ../rules/spots { spots_of }
import ../words/habit_words { tally_text }

fn is_provisional(member: Member) -> Bool {
  member.habits().quiet.percent() is none or member.habits().slow.percent() is none
}

pub view HabitMap(members: [Member]) {
  live placed = members.filter(member => member.habits().tendency() != :unknown)
  live spots = spots_of(@placed)

  <figure class="map">
    <span class="up">"Slow changes overlooked →"</span>
    <div class="field">
      <span class="region overlooks">"Overlooks"</span>
      <span class="region both">"Both"</span>
      <span class="region steady">"Steady"</span>
      <span class="region chases">"Chases noise"</span>
      for spot in @spots key (spot.across, spot.up) {
        <div class="spot" style.left="{spot.across}%" style.bottom="{spot.up}%">
          if spot.members is [only] {
            <Pin member={only}/>
          } else {
            <Gathering members={spot.members}/>
          }
        </div>
      }
    </div>
    <span class="along">"False alarms →"</span>
    <figcaption>
      if @placed.is_empty() {
        "People appear here once their charts show a pattern."
      } else if @placed.any(is_provisional) {
        "A dashed ring means fewer than {fewest_charts} charts of one kind so far."
      } else {
        "The lines are at one chart in three."
      }
      if @spots.size < @placed.size { " Press a number to see who's there." }
    </figcaption>
  </figure>
}

fn figures(member: Member) -> Text {
  habits = member.habits()
  "{tally_text(habits.quiet)} false alarms, {tally_text(habits.slow)} slow changes overlooked"
}

view Pin(member: Member) {
  live label = "{member.name}: {figures(member)}"

  <span
    class="pin"
    class.provisional={is_provisional(member)}
    role="img"
    aria-label={@label}
    data-tip={@label}
  >
    <Avatar name={member.name}/>
  </span>
}

// One pin for several members, which opens to say who they are.
view Gathering(members: [Member]) {
  live count = "{members.size} members"

  <menus.Popover
    class="pin"
    class.provisional={members.all(is_provisional)}
    aria-label="{@count}: {members.map(member => Text(member.name)).join(", ")}"
    popup_label={@count}
  >
    view label() { "{members.size}" }
    <ul class="gathered" tabindex="0">
      for member in members key member.id {
        <li>
          <span class="ring" class.provisional={is_provisional(member)}>
            <Avatar name={member.name}/>
          </span>
          <p><b>{member.name}</b>" "<small>{figures(member)}</small></p>
        </li>
      }
    </ul>
  </menus.Popover>
}
