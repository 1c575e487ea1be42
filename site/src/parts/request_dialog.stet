import ./form_dialog { FormDialog }
import ./item_picker { ItemPicker }
import ./kind_field { KindField }
import ./member_select { MemberSelect }
import ../rules/club { Request }
import ../rules/ids { ItemId, MemberId }
import ../rules/refusal { Refusal }
import ../state
import ../state/changes
import ../words

data Draft { member: MemberId? = none, kind: Text = "", gives: List<ItemId> = [] }

// With no `request`, this adds one.
pub view RequestDialog(request: Request?, on.close) {
  var initial = draft_of(request)
  var draft = draft_of(request)

  <FormDialog
    title={if request is none { "New request" } else { "Edit request" }}
    is_edited={@draft != @initial}
    save={() => save(request, @initial, @draft)}
    on.close={on.close()}
  >
    <MemberSelect
      label="Member"
      chosen={@draft.member}
      is_disabled={request is not none}
      on.choose={@draft = Draft { member: value, kind: @draft.kind }}
    />
    <KindField label="Kind of thing wanted" is_required={true} kind={edit @draft.kind}/>
    <ItemPicker
      id="gives"
      label="Would give for it"
      hint="They’d give any one of these things of their own."
      owner={@draft.member}
      is_own={true}
      chosen={edit @draft.gives}
    />
  </FormDialog>
}

fn draft_of(request: Request?) -> Draft {
  opened = request else return Draft {}
  gives = state.club.requests.get(opened)?.keys() else []
  Draft { member: opened.member, kind: opened.kind, gives }
}

fn save(request: Request?, initial: Draft, draft: Draft) {
  member = draft.member else fail Refusal.not_found
  if not state.club.members.has(member) { fail Refusal.out_of_date }

  kind = state.club.kind_named(draft.kind) else fail Refusal.blank_kind
  name = words.request_name(state.club, Request { member, kind })
  news = "{if request is none { "Added" } else { "Changed" }} {name}."
  changes.save_and_tell(news, (edit club, _) => {
    if request is some(was) {
      if club.requests.get(was) != Set.of(initial.gives) { fail Refusal.out_of_date }
      club.change_request(was, draft.kind, Set.of(draft.gives))
    } else {
      club.add_request(member, draft.kind, Set.of(draft.gives))
    }
  })
}
