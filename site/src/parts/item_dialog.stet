import time { Date }
import unicode
import widgets/menus
import ./form_dialog { FormDialog }
import ./item_picker { ItemPicker }
import ./kind_field { KindField }
import ./member_select { MemberSelect }
import ../rules/club { Item, Listing }
import ../rules/ids { ItemId, MemberId }
import ../rules/links { Links }
import ../rules/pictures
import ../rules/refusal { Refusal }
import ../state
import ../state/calendar
import ../state/changes

data Draft {
  offered_on: Date?,
  owner: MemberId? = none,
  name: Text = "",
  picture: Text? = none,  // Until one is chosen, it's guessed from the name.
  kind: Text = "",
  note: Text = "",
  is_bulky: Bool = false,
  links: Links = Links {},
}

// With no `item`, this adds one.
pub view ItemDialog(item: ItemId?, on.close) {
  var opened = item.map(id => copy state.club.item(id))
  var initial = draft_of(item)
  var draft = draft_of(item)

  <FormDialog
    title={if item is none { "New thing" } else { "Edit thing" }}
    is_edited={@draft != @initial}
    save={() => save(item, @opened, @initial, @draft)}
    on.close={on.close()}
  >
    <div class="field-pair">
      <MemberSelect
        label="Owner"
        chosen={@draft.owner}
        is_disabled={item is not none}
        on.choose={@draft.owner = value}
      />
      <label>
        "On offer since"
        <input type="date" required max="{calendar.today}" value={edit @draft.offered_on}/>
      </label>
    </div>
    <div class="named-picture">
      <label>
        "What is it?" <input required maxlength="60" autocomplete="off" value={edit @draft.name}/>
      </label>
      <PicturePicker current={@draft.shown_picture()} on.pick={@draft.picture = value}/>
    </div>
    <KindField label="Kind (optional)" is_required={false} kind={edit @draft.kind}/>
    <label>
      "Note (optional)" <input maxlength="140" autocomplete="off" value={edit @draft.note}/>
    </label>
    <label>
      <input type="checkbox" checked={edit @draft.is_bulky}/>
      "Too bulky to send to another office"
    </label>
    <ItemPicker
      id="accepts"
      label="Would accept for it"
      hint={accepts_hint(item)}
      owner={@draft.owner}
      chosen={edit @draft.links.accepts}
    />
    <ItemPicker
      id="takers"
      label="Others would give for it"
      hint="The owners of these have said that they’d accept it."
      owner={@draft.owner}
      chosen={edit @draft.links.takers}
    />
  </FormDialog>
}

// Requests aren't edited here, but they're part of what would be accepted.
fn accepts_hint(item: ItemId?) -> Text {
  kinds = item.map(id => links.kinds_accepted(state.club, id)) else []
  if kinds.is_empty() { return "Any one of these would do." }
  "Any one of these would do, and so would any {kinds.join(" or any ")}, by request."
}

view PicturePicker(current: Str, on.pick: Text) {
  <menus.Popover class="picture-button" aria-label="Picture: {current}" popup_label="Pictures">
    view label() { {current} }
    <div class="picture-grid">
      for picture in pictures.all() {
        <button
          type="button"
          class="ghost"
          aria-pressed={picture == current}
          on.click={
            on.pick(picture)
            menus.close_popover()
          }
        >
          {picture}
        </button>
      }
    </div>
  </menus.Popover>
}

fn Draft.shown_picture(self) -> Text { @picture else pictures.guess(@name) }

fn draft_of(item: ItemId?) -> Draft {
  id = item else return Draft { offered_on: calendar.today }
  listing = state.club.item(id).listing
  Draft {
    offered_on: listing.offered_on,
    owner: state.club.item(id).owner,
    name: listing.name,
    picture: listing.picture,
    kind: listing.kind else "",
    note: listing.note,
    is_bulky: listing.is_bulky,
    links: links.of(state.club, state.standings, id),
  }
}

fn save(item: ItemId?, opened: Item?, initial: Draft, draft: Draft) {
  (some(owner), some(offered_on)) = (draft.owner, draft.offered_on) else fail Refusal.incomplete
  picture = draft.shown_picture()
  listing = Listing {
    name: draft.name,
    picture,
    offered_on,
    note: draft.note,
    is_bulky: draft.is_bulky,
    kind: draft.kind,
  }

  trimmed = Listing { ..listing, name: unicode.trim(draft.name), note: unicode.trim(draft.note) }
  name = state.item_names.name_for(item, owner, trimmed)
  news = "{if item is none { "Added" } else { "Changed" }} {name}."
  changes.save_and_tell(news, (edit club, today) => {
    if item is some(id) {
      if club.items.get(id) != opened { fail Refusal.out_of_date }
      club.change_item(id, listing, today)
    }

    id = item else club.add_item(owner, listing, today)
    links.change(edit club, id, initial.links, draft.links)
  })
}
