// A field for choosing a member. One who has left is only listed if they're already chosen.
import locale
import ../rules/ids { MemberId }
import ../state

pub view MemberSelect(label: Str, chosen: MemberId?, is_disabled: Bool, on.choose: MemberId?) {
  <label>
    {label}
    <select
      required
      disabled={is_disabled}
      value={chosen.map(id => Int(id))}
      on.change={on.choose(value.map(id => MemberId(id)))}
    >
      <option value="">"Choose a member"</option>
      for id in listed_members(chosen) {
        <option value="{Int(id)}">{state.club.member(id).name}</option>
      }
    </select>
  </label>
}

fn listed_members(chosen: MemberId?) -> List<MemberId> {
  var ids =
    state.club.members.keys().filter(id => chosen == id or not state.club.member(id).has_left)
  locale.sort_by(edit ids, id => state.club.member(id).name)
  ids
}
