// A field for typing a kind of thing, or picking one that's in use.
import locale
import text_search
import widgets/combobox
import ../state

pub view KindField(label: Str, is_required: Bool, edit kind: Text) {
  live matches = kinds_matching(@kind)

  <div class="field">
    <label for="kind">{label}</label>
    <combobox.Combobox
      id="kind"
      required={is_required}
      maxlength="40"
      text={@kind}
      options={@matches}
      no_options={if @kind.is_blank() { none } else { "This will be a new kind." }}
      on.input={@kind = value}
      on.pick={@kind = value}
    >
      view row(option) { {option} }
    </combobox.Combobox>
    <small>"Pick a kind, such as Tent, or type a new one."</small>
  </div>
}

fn kinds_matching(typed: Str) -> List<Text> {
  same = state.club.kind_named(typed)
  var kinds = state.club.kinds().filter(kind => same == kind or text_search.contains(kind, typed))
  locale.sort_by(edit kinds, kind => kind)
  kinds
}
