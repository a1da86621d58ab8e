// Asks for a new member's name, or a member's new name.
import unicode
import ../rules/member { Member, Name }
import ../state/saved
import ../words/member_words { bad_name_text, refusal_text }
import ./form_dialog { FormDialog }

pub view NameDialog(member: Member?, on.close) {
  var typed = member?.name else ""
  var problem: Text? = none
  live heading = if member is some(named) { "Rename {named.name}" } else { "Add a member" }

  fn save() {
    name = Name.of(unicode.trim(@typed)) else {
      @problem = bad_name_text
      return
    }

    store(member, name) catch refusal {
      @problem = refusal_text(refusal)
      return
    }

    on.close()
  }

  <FormDialog
    heading={@heading}
    problem={@problem}
    on.submit={save()}
    on.input={@problem = none}
    on.close={on.close()}
  >
    <label>"Name" <input autocomplete="off" value={edit @typed}/></label>
  </FormDialog>
}

fn store(member: Member?, name: Name) {
  if member is some(named) {
    saved.rename_member(named.id, named.name, name)
  } else {
    saved.add_member(name)
  }
}
