// The list of offices. An office is added by giving it to a member.
import icons { Icon }
import locale
import ./clicks
import ./rename_dialog { RenameDialog }
import ../rules/ids { OfficeId }
import ../rules/refusal { Refusal }
import ../state
import ../state/changes

pub view Offices() {
  <section class="panel offices" aria-label="Offices" tabindex="-1">
    <h2>"Offices"</h2>
    <ul>
      for id in sorted_offices() { <OfficeRow id={id} name={state.club.offices[id]}/> }
    </ul>
    <p class="muted">"To add an office, type its name in a member’s details."</p>
  </section>
}

fn sorted_offices() -> List<OfficeId> {
  var ids = state.club.offices.keys()
  locale.sort_by(edit ids, id => state.club.offices[id])
  ids
}

view OfficeRow(id: OfficeId, name: Str) {
  // The form keeps the name that it opened with, even if another tab renames the office.
  var editing: Text? = none
  live members = state.club.members.values().filter(member => member.office == id)

  <li>
    <span class="name">{name}</span>
    <span class="muted">
      {@members.count(it => not it.has_left).with_noun("member", "members")}
    </span>
    if @members.is_empty() {
      <button
        class="ghost icon"
        aria-label="Remove {name}"
        on.click={if not clicks.is_repeat(event) { remove(id, name) }}
      >
        <Icon name={icons.trash_2}/>
      </button>
    }
    <button class="ghost icon" aria-label="Rename {name}" on.click={@editing = name}>
      <Icon name={icons.pencil}/>
    </button>
    if @editing is some(opened) {
      <RenameDialog
        title="Rename office"
        label="Name"
        name={opened}
        rename={typed => rename(id, opened, typed)}
        on.close={@editing = none}
      />
    }
  </li>
}

fn rename(id: OfficeId, opened: Str, typed: Str) {
  changes.save("Renamed {opened}.", (edit club, _) => {
    if club.offices.get(id) != opened { fail Refusal.out_of_date }
    club.rename_office(id, typed)
  })
}

fn remove(id: OfficeId, name: Str) {
  changes.attempt_and_tell("Removed {name}.", (edit club, _) => club.remove_office(id))
}
