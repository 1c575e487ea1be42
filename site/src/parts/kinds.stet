// The list of kinds that are in use, each of which can be renamed.
import icons { Icon }
import locale
import widgets/dialog
import ./rename_dialog { RenameDialog }
import ../rules/refusal { Refusal }
import ../rules/renaming { Renaming, Uses }
import ../state
import ../state/changes
import ../words

pub view Kinds() {
  // The form isn't part of its row, which goes if another tab renames the kind.
  var editing: (Text, Uses)? = none
  live kinds = sorted_kinds()

  fn open_form(kind: Str) { @editing = (kind, renaming.uses_of(state.club, kind)) }

  <section class="panel kinds" aria-label="Kinds" tabindex="-1">
    <h2>"Kinds"</h2>
    if @kinds.is_empty() {
      <p class="muted">"No thing or request has a kind yet."</p>
    } else {
      <ul>
        for kind in @kinds {
          <li>
            <span class="name">{kind}</span>
            <button class="ghost icon" aria-label="Rename {kind}" on.click={open_form(kind)}>
              <Icon name={icons.pencil}/>
            </button>
          </li>
        }
      </ul>
      <p class="muted">"To merge two kinds, give one the other’s name."</p>
    }
    if @editing is some((kind, opened)) {
      <RenameDialog
        title="Rename the kind {kind}"
        label="New name"
        name={kind}
        rename={typed => await rename(kind, opened, typed)}
        on.close={@editing = none}
      />
    }
  </section>
}

fn sorted_kinds() -> List<Text> {
  var kinds = state.club.kinds()
  locale.sort_by(edit kinds, kind => kind)
  kinds
}

// A merge waits for the volunteer to confirm it.
fn rename(kind: Str, opened: Uses, typed: Str) {
  if renaming.uses_of(state.club, kind) != opened { fail Refusal.out_of_date }
  expected = renaming.preview(state.club, kind, typed)
  if expected.is_merge {
    question = "Merge {kind} into {expected.name}?"
    detail = what_moves(opened, expected)
    is_confirmed =
      await dialog.confirm(question, detail: detail, accept: "Merge", decline: "Keep editing")
    if not is_confirmed { fail Refusal.merge_declined }
  }

  news = if expected.is_merge {
    "Merged {kind} into {expected.name}."
  } else {
    "Renamed {kind} to {expected.name}."
  }

  // Another tab may have saved while the question was open, or without this one hearing of it.
  changes.save_and_tell(news, (edit club, _) => {
    if renaming.uses_of(club, kind) != opened or renaming.preview(club, kind, typed) != expected {
      fail Refusal.out_of_date
    }

    club.rename_kind(kind, typed)
  })
}

fn what_moves(uses: Uses, merge: Renaming) -> Text {
  things = counted(uses.items.size, "thing", "things")
  requests = counted(uses.askers.size, "open request", "open requests")
  moves = "There’s already a kind called {merge.name}, so {things} and {requests} would move to it."
  if merge.asking_for_both.is_empty() { return moves }

  names = words.names(state.club, merge.asking_for_both)
  "{moves} {names} asked for both, and would be left with one request that lists the things of both."
}

fn counted(count: Int, one: Str, many: Str) -> Text {
  if count == 0 { "no {many}" } else { count.with_noun(one, many) }
}
