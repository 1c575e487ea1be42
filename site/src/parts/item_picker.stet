// A field for choosing several items by typing. They're other people's, unless it `is_own`.
import text_search
import unicode
import widgets/combobox { MultiSelect, Option }
import ./form_dialog { Unpicked }
import ../rules/ids { ItemId, MemberId }
import ../state
import ../words

pub view ItemPicker(
  id: HtmlName,
  label: Str,
  hint: Str,
  owner: MemberId?,
  edit chosen: List<ItemId>,
  is_own: Bool = false,
) {
  var search = ""
  live offered = state.club.items.keys().filter(item => {
    not state.standings[item].is_gone() and (owner == state.club.item(item).owner) == is_own
  })

  live matches = options_for(@offered.filter(item => matches_words(item, @search)))

  <div class="field">
    <label for={id}>{label}</label>
    <MultiSelect
      id={id}
      placeholder="Type a thing or a name"
      no_options="Nothing on offer matches that."
      chosen={options_for(@chosen)}
      options={@matches}
      on.search={@search = value}
      on.change={@chosen = value.filter_map(option => ItemId(try option.value.to_int()))}
    />
    <small>{hint}</small>
    if not unicode.trim(@search).is_empty() { <Unpicked label={label}/> }
  </div>
}

// A label may only have its owner's first name.
fn matches_words(id: ItemId, search: Str) -> Bool {
  text = "{label_for(id)} {state.club.owner(id).name}"
  unicode.words(search).all(word => text_search.contains(text, word))
}

fn label_for(id: ItemId) -> Text {
  "{state.club.item(id).listing.picture} {words.owned_item(state.club, id)}"
}

// Another tab may have taken back an item since it was chosen.
fn options_for(items: [ItemId]) -> List<Option> {
  known = items.filter(id => state.club.items.has(id))
  known.map(id => Option { value: "{Int(id)}", label: label_for(id) })
}
