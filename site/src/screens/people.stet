// The register of members and offices.
import avatar { Avatar }
import fields
import icons { Icon }
import extra/data_table
import widgets/menus
import ../parts/member_dialog { MemberDialog }
import ../parts/offices { Offices }
import ../parts/removals
import ../rules/ids { MemberId }
import ../rules/queue
import ../state
import ../state/calendar
import ../state/changes

data MemberRow {
  id: Int,
  name: Text,
  office: Text,
  on_offer: Int,
  days_waiting: Int?,
  swaps: Int,
  has_left: Bool,
}

pub MemberRow is fields.Fields

type Editing = nobody | new_member | member(MemberId)

pub view People() {
  var editing = Editing.nobody
  live rows = state.club.members.keys().map(row_for)
  live columns = [
    data_table.column("name", "Name"),
    data_table.column("office", "Office", filter: true),
    data_table.column("on_offer", "On offer", numeric: true, searchable: false),
    data_table.column("days_waiting", "Days waiting", numeric: true, searchable: false),
    data_table.column("swaps", "Swaps", numeric: true, searchable: false),
    data_table.actions_column("Actions"),
  ]
  live table = data_table.table(@rows, row => "{row.id}", @columns, default_sort: "name")

  <title>"People · Staff Swap Circle"</title>
  <header class="screen-title">
    <hgroup>
      <h1>{@rows.count(row => not row.has_left).with_noun("member", "members")}</h1>
      <p>"A wait starts with a person’s oldest free thing, and starts again after each swap."</p>
    </hgroup>
    <button class="primary" on.click={@editing = :new_member}>
      <Icon name={icons.user_plus}/>
      "Add a member"
    </button>
  </header>
  <div class="with-aside">
    <section class="panel" aria-label="Members">
      <data_table.DataTable table={@table} label="Members" empty="Nobody has joined yet.">
        view cell(row, field) {
          match field {
            "name" => <Name row={row}/>
            "actions" => <Actions row={row} on.edit={@editing = :member(MemberId(row.id))}/>
            else => "{@table.cell_text(row, field)}"
          }
        }
      </data_table.DataTable>
    </section>
    <aside><Offices/></aside>
  </div>
  match @editing {
    :nobody => {}
    :new_member => <MemberDialog member={none} on.close={@editing = :nobody}/>
    :member(id) => <MemberDialog member={id} on.close={@editing = :nobody}/>
  }
}

fn row_for(id: MemberId) -> MemberRow {
  member = state.club.member(id)
  standings = state.club.items_of(id).map(item => state.standings[item])
  place = state.places.first_where(place => place.member == id)
  MemberRow {
    id: Int(id),
    name: member.name,
    office: state.club.office_name(id),
    on_offer: standings.count(standing => not standing.is_gone()),
    days_waiting: place.map(it => queue.days_since(it.since, calendar.today)),
    swaps: standings.count(standing => standing is :swapped),
    has_left: member.has_left,
  }
}

view Name(row: MemberRow) {
  <span class="titled">
    <Avatar name={row.name} aria-hidden="true"/>
    <strong>{row.name}</strong>
    if row.has_left { <span class="badge">"Left"</span> }
  </span>
}

view Actions(row: MemberRow, on.edit) {
  id = MemberId(row.id)

  <menus.Menu class="ghost icon" aria-label="Actions for {row.name}">
    view label() { <Icon name={icons.ellipsis}/> }
    <menus.MenuItem on.click={on.edit()}>"Edit"</menus.MenuItem>
    if row.has_left {
      <menus.MenuItem on.click={rejoin(id, row.name)}>"Rejoins the club"</menus.MenuItem>
    } else {
      <menus.MenuItem on.click={removals.leave(id)}>"Leaves the club"</menus.MenuItem>
    }
  </menus.Menu>
}

fn rejoin(id: MemberId, name: Str) {
  changes.attempt_and_tell("{name} rejoined the club.", (edit club, _) => club.rejoin(id))
}
