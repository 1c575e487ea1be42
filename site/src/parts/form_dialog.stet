// A form in a dialog. It closes once it's saved, or else stays open and says why it wasn't. It asks
// before a stray click, Escape, Back or a reload throws away what's been typed.
import router
import widgets/dialog
import ../rules/refusal { Refusal }

const discard_question = "Discard what you’ve entered?"

// While this is true, the screen that the form is on has to stay, whatever the address says.
pub var has_typing = false

// The labels of the open form's fields that hold text that saving would drop.
var unpicked = List<Text>()

// A field that only saves what's picked in it draws this while it holds other text. Its form then
// counts as edited, and isn't saved.
pub view Unpicked(label: Str) {
  task hold_form {
    field: Text = label
    @unpicked.push(field)
    on_exit(() => @unpicked.retain(other => other != field))
    await sleep(forever)
  }
}

fn unpicked_problem() -> Text? {
  if @unpicked.is_empty() { return none }

  fields = @unpicked.map(label => "“{label}”").join(" and ")
  "What you typed under {fields} hasn’t been picked. Pick a thing from the list, or clear the text."
}

pub view FormDialog(
  title: Str,
  is_edited: Bool,
  save: later fn() fails Refusal,
  children: view(),
  on.close,
) {
  var screen = router.fragment()
  var problem: Text? = none
  live has_changes = is_edited or not @unpicked.is_empty()

  task guard_typing {
    run while @has_changes

    @has_typing = true
    on_exit(() => @has_typing = false)
    await router.ask_before_leaving(discard_question)
  }

  // The router doesn't ask when only the fragment changes.
  task ask_at_back {
    restart on router.fragment()

    if router.fragment() == @screen { return }
    await sleep(1ms)  // Any sooner, and this same Back would count as the answer.
    close_with_care()
  }

  action close_with_care() {
    skip if running

    if @has_changes {
      discards = await dialog.confirm(discard_question, accept: "Discard", decline: "Keep editing")
      if not discards {
        if router.fragment() != @screen { router.step("#{@screen}") }
        return
      }
    }

    await on.close()
  }

  action submit() {
    skip if running

    @problem = unpicked_problem()
    if @problem is not none { return }

    await save() catch refusal {
      @problem = refusal.message
      return
    }

    await on.close()
  }

  <dialog.Dialog class="form-dialog" aria-label={title} on.close={close_with_care()}>
    <form on.submit={submit()}>
      <h2>{title}</h2>
      children()
      if @problem is some(message) {
        <p class="alert danger" role="alert">{message}</p>
      }
      <footer>
        <button type="button" on.click={on.close()}>"Cancel"</button>
        <button class="primary">"Save"</button>
      </footer>
    </form>
  </dialog.Dialog>
}
