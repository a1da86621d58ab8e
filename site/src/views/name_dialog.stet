// Asks for a new member's name, or a member's new name.
import unicode
import widgets/dialog
import ../rules/circle { Refusal }
import ../rules/member { Member, Name, longest_name }
import ../state/saved

pub view NameDialog(member: Member?, on.close) {
  var typed = member?.name else ""
  var problem: Text? = none
  live heading = if member is some(named) { "Rename {named.name}" } else { "Add a member" }

  fn save() {
    name = Name.of(unicode.trim(@typed)) else {
      @problem = "Give a name of 1 to {longest_name} characters."
      return
    }

    store(member, name) catch refusal {
      @problem = refusal_text(refusal)
      return
    }

    on.close()
  }

  <dialog.Dialog aria-label={@heading} on.close={on.close()}>
    <form on.submit={save()}>
      <h2>{@heading}</h2>
      <label>
        "Name" <input autocomplete="off" value={edit @typed} on.input={@problem = none}/>
      </label>
      if @problem is some(message) { <p class="alert warning" role="alert">{message}</p> }
      <footer>
        <button type="button" on.click={on.close()}>"Cancel"</button>
        <button class="primary">"Save"</button>
      </footer>
    </form>
  </dialog.Dialog>
}

fn refusal_text(refusal: Refusal) -> Text {
  match refusal {
    :name_taken => "Someone in the circle already has that name."
    :member_gone => "This member has been removed, so nothing was saved."
    :member_renamed =>
      "This member has been renamed since you opened this form, so nothing was saved."
  }
}

fn store(member: Member?, name: Name) {
  if member is some(named) {
    saved.rename_member(named.id, named.name, name)
  } else {
    saved.add_member(name)
  }
}
