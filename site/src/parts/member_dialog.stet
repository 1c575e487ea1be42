import text_search
import unicode
import widgets/combobox
import ./form_dialog { FormDialog }
import ../rules/club { Club }
import ../rules/ids { MemberId }
import ../rules/refusal { Refusal }
import ../state
import ../state/changes

data Draft { name: Text = "", office: Text = "" }

// With no `member`, this adds one.
pub view MemberDialog(member: MemberId?, on.close) {
  var initial = draft_of(state.club, member)
  var draft = draft_of(state.club, member)
  live offices = state.club.offices.values().filter(it => text_search.contains(it, @draft.office))

  <FormDialog
    title={if member is none { "New member" } else { "Edit member" }}
    is_edited={@draft != @initial}
    save={() => save(member, @initial, @draft)}
    on.close={on.close()}
  >
    <label>
      "Name" <input required maxlength="60" autocomplete="off" value={edit @draft.name}/>
    </label>
    <div class="field">
      <label for="office">"Office"</label>
      <combobox.Combobox
        id="office"
        required
        maxlength="40"
        text={@draft.office}
        options={@offices}
        no_options="This will be a new office."
        on.input={@draft.office = value}
        on.pick={@draft.office = value}
      >
        view row(office) { {office} }
      </combobox.Combobox>
      <small>"Pick an office, or type a new one."</small>
    </div>
  </FormDialog>
}

fn draft_of(club: Club, member: MemberId?) -> Draft {
  id = member else return Draft {}
  Draft { name: club.member(id).name, office: club.office_name(id) }
}

fn save(member: MemberId?, initial: Draft, draft: Draft) {
  news = "{if member is none { "Added" } else { "Changed" }} {unicode.trim(draft.name)}."
  changes.save_and_tell(news, (edit club, _) => {
    office = club.office_named(draft.office)
    if member is some(id) {
      if not club.members.has(id) { fail Refusal.not_found }
      if draft_of(club, id) != initial { fail Refusal.out_of_date }
      club.change_member(id, draft.name, office)
    } else {
      _ = club.add_member(draft.name, office)
    }
  })
}
