// The register of requests for any thing of a kind.
import fields
import icons { Icon }
import extra/data_table { FilterOption }
import widgets/menus
import ../parts/kinds { Kinds }
import ../parts/request_dialog { RequestDialog }
import ../parts/wanted_list { WantedList }
import ../rules/club { Request }
import ../rules/ids { ItemId, MemberId }
import ../state
import ../state/changes
import ../words

table Status | label: Str {
  open       | "Open"
  left       | "Member left"
  met        | "Met"
}

data RequestRow {
  id: Text,
  member_id: Int,
  member: Text,
  kind: Text,
  gives: Text,
  status: Status,
  met_by: Text = "",
}

pub RequestRow is fields.Fields

fn RequestRow.request(self) -> Request { Request { member: MemberId(@member_id), kind: @kind } }

type Editing = nothing | new_request | request(Request)

pub view Wanted() {
  var editing = Editing.nothing
  live rows = state.club.requests.map(open_row) + state.club.met_requests.keys().map(met_row)
  live statuses = Status.all.map(it => FilterOption { value: it.name, label: it.label })
  live columns = [
    data_table.column("member", "Member"),
    data_table.column("kind", "Wants any"),
    data_table.column("gives", "Would give", sortable: false),
    data_table.column("status", "Status", filter: true, options: @statuses),
    data_table.actions_column("Actions"),
  ]
  live table = data_table.table(@rows, row => row.id, @columns, default_sort: "status,member")

  <title>"Wanted · Staff Swap Circle"</title>
  <header class="screen-title">
    <hgroup>
      <h1>{@rows.count(row => row.status is :open).with_noun("open request", "open requests")}</h1>
      <p>"A request is for any thing of a kind, and brings one at a time."</p>
    </hgroup>
    if state.standings.all((_, standing) => standing.is_gone()) {
      <a class="button primary" href="#things">"Add a thing first"</a>
    } else {
      <button class="primary" on.click={@editing = :new_request}>
        <Icon name={icons.plus}/>"Add a request"
      </button>
    }
  </header>
  <div class="with-aside">
    <section class="panel requests" aria-label="Register of requests">
      <data_table.DataTable table={@table} label="Requests" empty="Nobody has made a request yet.">
        view cell(row, field) {
          match field {
            "gives" => if row.gives.is_empty() {
              <span class="warning">"Nothing left on offer"</span>
            } else {
              {row.gives}
            }
            "status" => <span class="stacked">
              <span>
                <span class="badge" class.success={row.status is :met}>{row.status.label}</span>
              </span>
              if row.status is :met { <small>"by {row.met_by}"</small> }
            </span>
            "actions" => if row.status is not :met {
              <Actions row={row} on.edit={@editing = :request(row.request())}/>
            }
            else => "{@table.cell_text(row, field)}"
          }
        }
      </data_table.DataTable>
    </section>
    <aside><WantedList/><Kinds/></aside>
  </div>
  match @editing {
    :nothing => {}
    :new_request => <RequestDialog request={none} on.close={@editing = :nothing}/>
    :request(request) => <RequestDialog request={request} on.close={@editing = :nothing}/>
  }
}

fn open_row(request: Request, gives: Set<ItemId>) -> RequestRow {
  member = state.club.member(request.member)
  RequestRow {
    id: "{Int(request.member)} {request.kind}",
    member_id: Int(request.member),
    member: member.name,
    kind: request.kind,
    gives: either_of(gives.keys().filter(id => not state.standings[id].is_gone())),
    status: if member.has_left { :left } else { :open },
  }
}

fn met_row(item: ItemId) -> RequestRow {
  met = state.club.met_requests[item]
  RequestRow {
    ..open_row(met.request, met.gives),
    id: "{Int(item)}",
    gives: either_of(met.gives.keys()),
    status: :met,
    met_by: words.owned_item(state.club, item),
  }
}

fn either_of(items: [ItemId]) -> Text {
  items.map(id => words.item_name(state.club, id)).join(" or ")
}

view Actions(row: RequestRow, on.edit) {
  <menus.Menu class="ghost icon" aria-label="Actions for any {row.kind} for {row.member}">
    view label() { <Icon name={icons.ellipsis}/> }
    <menus.MenuItem on.click={on.edit()}>"Edit"</menus.MenuItem>
    <menus.MenuItem on.click={remove(row.request())}>"Remove"</menus.MenuItem>
  </menus.Menu>
}

fn remove(request: Request) {
  news = "Removed {words.request_name(state.club, request)}."
  changes.attempt_and_tell(news, (edit club, _) => club.remove_request(request))
}
