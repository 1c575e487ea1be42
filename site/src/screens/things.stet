// The register of offered things and wishes.
import fields
import icons { Icon }
import extra/data_table { FilterOption }
import widgets/menus
import ../parts/item_dialog { ItemDialog }
import ../parts/removals
import ../rules/club { Wish }
import ../rules/ids { ItemId, MemberId }
import ../rules/links
import ../rules/standing { Standing }
import ../state
import ../state/changes
import ../words

data ThingRow {
  id: Int,
  name: Text,
  full_name: Text,  // With its note, if it needs that to be told apart.
  kind: Text,
  owner: Text,
  office: Text,
  wanted_by: Int?,
  standing: Standing,
}

pub ThingRow is fields.Fields

type Editing = nothing | new_item | item(ItemId)

pub view Things() {
  var editing = Editing.nothing
  live admirers = find_admirers()
  live rows = state.club.items.keys().map(id => row_for(id, @admirers.get(id)?.size else 0))
  live has_members = state.club.members.any((_, member) => not member.has_left)
  live standings = Standing.all.map(it => FilterOption { value: it.name, label: it.label })
  live columns = [
    data_table.column("name", "Thing", also_shows: ["kind"]),
    data_table.column("kind", "Kind", hidden: true),
    data_table.column("owner", "Owner", also_shows: ["office"]),
    data_table.column("office", "Office", filter: true, hidden: true),
    data_table.column("accepts", "Would accept", has_data: false),
    data_table.column("wanted_by", "Wanted by", numeric: true, searchable: false),
    data_table.column("standing", "Status", filter: true, options: @standings),
    data_table.actions_column("Actions"),
  ]
  live table = data_table.table(@rows, row => "{row.id}", @columns, default_sort: "standing,name")

  <title>"Things · Staff Swap Circle"</title>
  <header class="screen-title">
    <hgroup>
      <h1>
        "{@rows.count(row => not row.standing.is_gone()).with_noun("thing", "things")} on offer"
      </h1>
      <p>"The more that people would accept, the more rings there are to find."</p>
    </hgroup>
    if @has_members {
      <button class="primary" on.click={@editing = :new_item}>
        <Icon name={icons.plus}/>"Add a thing"
      </button>
    } else {
      <a class="button primary" href="#people">"Add a member first"</a>
    }
  </header>
  <section class="panel things" aria-label="Register of things">
    <data_table.DataTable
      table={@table}
      label="Offered things"
      empty="Nothing has been offered yet."
    >
      view cell(row, field) {
        id = ItemId(row.id)
        match field {
          "name" => <Title id={id} on.edit={@editing = :item(id)}/>
          "owner" => <span class="stacked">{row.owner}<small>{row.office}</small></span>
          "accepts" => if not row.standing.is_gone() { <Accepts id={id}/> }
          "standing" => <span class="badge" data-standing={row.standing.name}>
            {row.standing.label}
          </span>
          "actions" => <Actions row={row} on.edit={@editing = :item(id)}/>
          else => "{@table.cell_text(row, field)}"
        }
      }
    </data_table.DataTable>
  </section>
  match @editing {
    :nothing => {}
    :new_item => <ItemDialog item={none} on.close={@editing = :nothing}/>
    :item(id) => <ItemDialog item={id} on.close={@editing = :nothing}/>
  }
}

fn find_admirers() -> Map<ItemId, Set<MemberId>> {
  var admirers = Map<ItemId, Set<MemberId>>()
  for wish in state.trades {
    admirers.get_or_insert(wish.gets, Set()).add(state.club.item(wish.gives).owner)
  }

  admirers
}

fn row_for(id: ItemId, admirers: Int) -> ThingRow {
  item = state.club.item(id)
  standing = state.standings[id]
  ThingRow {
    id: Int(id),
    name: item.listing.name,
    full_name: words.item_name(state.club, id),
    kind: item.listing.kind else "",
    owner: state.club.member(item.owner).name,
    office: state.club.office_name(item.owner),
    wanted_by: if standing.is_gone() { none } else { admirers },
    standing,
  }
}

view Title(id: ItemId, on.edit) {
  listing = state.club.items.get(id)?.listing else return

  <span class="titled">
    <span class="picture" aria-hidden="true">{listing.picture}</span>
    <span class="stacked">
      <span>
        <button class="plain title" on.click={on.edit()}>{listing.name}</button>
        if listing.kind is some(kind) { " " <span class="badge kind">{kind}</span> }
        if listing.is_bulky { " " <span class="badge">"Bulky"</span> }
      </span>
      if not listing.note.is_empty() { <small>{listing.note}</small> }
    </span>
  </span>
}

view Accepts(id: ItemId) {
  live accepted = links.of(state.club, state.standings, id).accepts
  live kinds = links.kinds_accepted(state.club, id)

  <ul class="wishes">
    for kind in @kinds { <li class="any">"Any {kind}"</li> }
    for other in @accepted {
      is_too_far = not state.club.can_deliver(Wish { gives: id, gets: other })
      <li class.too-far={is_too_far}>
        "{state.club.item(other).listing.picture} {words.owned_item(state.club, other)}"
        if is_too_far { " (too bulky to send)" }
      </li>
    }
  </ul>
  if @accepted.is_empty() and @kinds.is_empty() { <span class="warning">"No wishes yet"</span> }
}

view Actions(row: ThingRow, on.edit) {
  id = ItemId(row.id)

  <menus.Menu class="ghost icon" aria-label="Actions for {row.full_name} of {row.owner}">
    view label() { <Icon name={icons.ellipsis}/> }
    <menus.MenuItem on.click={on.edit()}>"Edit"</menus.MenuItem>
    if row.standing is :withdrawn {
      <menus.MenuItem on.click={offer_again(id, row.full_name)}>"Offer again"</menus.MenuItem>
    } else if row.standing is not :swapped {
      <menus.MenuItem on.click={removals.withdraw_item(id)}>"Take off offer"</menus.MenuItem>
    }
  </menus.Menu>
}

fn offer_again(id: ItemId, name: Str) {
  changes.attempt_and_tell(
    "Put {name} back on offer.",
    (edit club, today) => club.offer_again(id, today),
  )
}
