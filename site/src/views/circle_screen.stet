// Everyone who takes turns at this screen, side by side.
import avatar { Avatar }
import fields
import icons { Icon }
import extra/data_table { column }
import widgets/dialog
import ../rules/member { Member, log_length }
import ../state/navigation
import ../state/saved
import ../words/habit_words { tally_text, tendency_title }
import ./habit_map { HabitMap }
import ./name_dialog { NameDialog }

type Editor = closed | adding | renaming(Member)

pub view CircleScreen() {
  var editor = Editor.closed

  <div class="screen">
    <header>
      <hgroup>
        <h2>"The quality circle"</h2>
        <p>
          "Members share the rules. Each has a report and follow-ups of their own, kept in this browser."
        </p>
      </hgroup>
      <button class="primary" on.click={@editor = :adding}>
        <Icon name={icons.user_plus}/>"Add a member"
      </button>
    </header>
    <div class="circle">
      <section class="panel">
        <Roster on.rename={@editor = :renaming(value)}/>
        <small>"Habits are read from each member's latest {log_length} charts."</small>
      </section>
      <div class="panel"><HabitMap members={saved.members}/></div>
    </div>
    match @editor {
      :closed => {}
      :adding => <NameDialog member={none} on.close={@editor = :closed}/>
      :renaming(member) => <NameDialog member={member} on.close={@editor = :closed}/>
    }
  </div>
}

data Row { id: Int, name: Text, charts: Int, tendency: Text }
Row is fields.Fields

fn row_of(member: Member) -> Row {
  Row {
    id: member.id,
    name: member.name,
    charts: member.finished,
    tendency: tendency_title(member.habits().tendency()),
  }
}

view Roster(on.rename: Member) {
  live columns = [
    column("name", "Member"),
    column("charts", "Charts"),
    column("tendency", "Habit", cell_class: "wrap"),
    column("alarms", "False alarms", numeric: true, has_data: false),
    column("slow", "Slow overlooked", numeric: true, has_data: false),
    data_table.actions_column("Actions", width: 128),
  ]
  live table = data_table.table(saved.members.map(row_of), row => "{row.id}", @columns)

  <data_table.Table table={@table} label="Members">
    view cell(row, field) {
      member = saved.members.first_where(member => member.id == row.id) else return
      match field {
        "name" => <span class="who"><Avatar name={member.name}/><b>{member.name}</b></span>
        "alarms" => "{tally_text(member.habits().quiet)}"
        "slow" => "{tally_text(member.habits().slow)}"
        "actions" => <Actions member={member} on.rename={on.rename(member)}/>
        else => "{@table.cell_text(row, field)}"
      }
    }
  </data_table.Table>
  if @table.page_count > 1 { <data_table.Footer table={@table}/> }
}

view Actions(member: Member, on.rename) {
  fn take_turn() {
    saved.give_turn(member.id)
    navigation.go_to(:drill)
  }

  <span class="actions">
    <button
      class="ghost icon small"
      aria-label="Drill as {member.name}"
      data-tip="Take a turn"
      on.click={take_turn()}
    >
      <Icon name={icons.play}/>
    </button>
    <button
      class="ghost icon small"
      aria-label="Rename {member.name}"
      data-tip="Rename"
      on.click={on.rename()}
    >
      <Icon name={icons.pencil}/>
    </button>
    <button
      class="ghost icon small"
      aria-label="Remove {member.name}"
      data-tip="Remove"
      disabled={saved.members.size == 1}
      on.click={remove(member.id, member.name)}
    >
      <Icon name={icons.trash_2}/>
    </button>
  </span>
}

action remove(id: Int, name: Text) {
  skip if running

  detail = "Their report, follow-ups and calls will be lost."
  if await dialog.confirm(
    "Remove {name}?",
    detail: detail,
    accept: "Remove",
    is_destructive: true,
  ) {
    saved.remove_member(id)
  }
}
