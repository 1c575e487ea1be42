// The list of offices. An office is added by giving it to a member.
import icons { Icon }
import locale
import ./clicks
import ./form_dialog { FormDialog }
import ../rules/ids { OfficeId }
import ../rules/refusal { Refusal }
import ../state
import ../state/changes

pub view Offices() {
  <section class="panel offices" aria-label="Offices" tabindex="-1">
    <h2>"Offices"</h2>
    <ul>
      for id in sorted_offices() { <OfficeRow id={id} name={state.club.offices[id]}/> }
    </ul>
    <p class="muted">"To add an office, type its name in a member’s details."</p>
  </section>
}

fn sorted_offices() -> List<OfficeId> {
  var ids = state.club.offices.keys()
  locale.sort_by(edit ids, id => state.club.offices[id])
  ids
}

view OfficeRow(id: OfficeId, name: Str) {
  var is_renaming = false
  live members = state.club.members.values().filter(member => member.office == id)

  <li>
    <span class="name">{name}</span>
    <span class="muted">
      {@members.count(it => not it.has_left).with_noun("member", "members")}
    </span>
    if @members.is_empty() {
      <button
        class="ghost icon"
        aria-label="Remove {name}"
        on.click={if not clicks.is_repeat(event) { remove(id, name) }}
      >
        <Icon name={icons.trash_2}/>
      </button>
    }
    <button class="ghost icon" aria-label="Rename {name}" on.click={@is_renaming = true}>
      <Icon name={icons.pencil}/>
    </button>
    if @is_renaming {
      <RenameDialog id={id} name={name} on.close={@is_renaming = false}/>
    }
  </li>
}

view RenameDialog(id: OfficeId, name: Str, on.close) {
  var initial: Text = name
  var typed: Text = name

  <FormDialog
    title="Rename office"
    is_edited={@typed != @initial}
    save={() => rename(id, @initial, @typed)}
    on.close={on.close()}
  >
    <label>"Name" <input required maxlength="40" autocomplete="off" value={edit @typed}/></label>
  </FormDialog>
}

fn rename(id: OfficeId, name: Str, typed: Str) {
  changes.save("Renamed {name}.", (edit club, _) => {
    if club.offices.get(id) != name { fail Refusal.out_of_date }
    club.rename_office(id, typed)
  })
}

fn remove(id: OfficeId, name: Str) {
  changes.attempt_and_tell("Removed {name}.", (edit club, _) => club.remove_office(id))
}
