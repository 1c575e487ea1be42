// A field for choosing several items by typing. They're other people's, unless it `is_own`.
import text_search
import unicode
import widgets/combobox { MultiSelect, Option }
import ./form_dialog { Unpicked }
import ../rules/ids { ItemId, MemberId }
import ../state
import ../words

pub view ItemPicker(
  id: HtmlName,
  label: Str,
  hint: Str,
  owner: MemberId?,
  edit chosen: List<ItemId>,
  is_own: Bool = false,
) {
  var search = ""
  live offered = state.club.items.keys().filter(item => {
    not state.standings[item].is_gone() and (owner == state.club.item(item).owner) == is_own
  })

  live matches = options_for(@offered).filter(it => matches_words(it.label, @search))

  <div class="field">
    <label for={id}>{label}</label>
    <MultiSelect
      id={id}
      placeholder="Type a thing or a name"
      no_options="Nothing on offer matches that."
      chosen={options_for(@chosen)}
      options={@matches}
      on.search={@search = value}
      on.change={@chosen = value.filter_map(option => ItemId(try option.value.to_int()))}
    />
    <small>{hint}</small>
    if not unicode.trim(@search).is_empty() { <Unpicked label={label}/> }
  </div>
}

fn matches_words(label: Str, search: Str) -> Bool {
  search.words().list().all(word => text_search.contains(label, word))
}

// Another tab may have taken back an item since it was chosen.
fn options_for(items: [ItemId]) -> List<Option> {
  items.filter_map(id => {
    item = try state.club.items.get(id)
    Option {
      value: "{Int(id)}",
      label: "{item.listing.picture} {words.owned_item(state.club, id)}",
    }
  })
}
