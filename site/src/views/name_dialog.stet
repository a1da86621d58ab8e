// Asks for a new member's name, or a member's new name.
import unicode
import widgets/dialog
import ../rules/member { Member, Name, longest_name }
import ../state/saved

pub view NameDialog(member: Member?, on.close) {
  var typed = member?.name else ""
  var problem: Text? = none
  live heading = if member is some(named) { "Rename {named.name}" } else { "Add a member" }

  fn save() {
    name = Name.of(unicode.trim(@typed)) else {
      @problem = "Give a name of 1 to {longest_name} characters."
      return
    }

    store(member, name) catch _ {
      @problem = "Someone in the circle already has that name."
      return
    }

    on.close()
  }

  <dialog.Dialog aria-label={@heading} on.close={on.close()}>
    <form on.submit={save()}>
      <h2>{@heading}</h2>
      <label>
        "Name" <input autocomplete="off" value={edit @typed} on.input={@problem = none}/>
      </label>
      if @problem is some(message) { <p class="alert warning" role="alert">{message}</p> }
      <footer>
        <button type="button" on.click={on.close()}>"Cancel"</button>
        <button class="primary">"Save"</button>
      </footer>
    </form>
  </dialog.Dialog>
}

fn store(member: Member?, name: Name) {
  if member is some(named) { saved.rename_member(named.id, named.name, name) } else { saved.add_member(name) }
}
