// Asks why someone is backing out of a ring, and shows what would follow before it's recorded.
import widgets/dialog
import ./replacements { Outlook }
import ../rules/circle { Trade }
import ../rules/club { Club }
import ../rules/ids { RingId }
import ../rules/plan
import ../rules/withdrawal { Withdrawal }
import ../state
import ../state/calendar
import ../state/changes
import ../words

fn record(name: Str, withdrawal: Withdrawal) {
  news = "{name} withdrew from a ring."
  _ = changes.attempt(news, (edit club, today) => withdrawal.apply(edit club, today))
}

fn describe(withdrawal: Withdrawal, trade: Trade) -> Text {
  match withdrawal {
    :declines(_, _) => "no longer wants {words.owned_item(state.club, trade.gets)}"
    :keeps_item(item) => "is taking {words.item_name(state.club, item)} off offer"
    :leaves(_) => "is leaving the club, and any other rings"
  }
}

pub view WithdrawalDialog(id: RingId, trade: Trade, on.close) {
  live choices: List<Withdrawal> = [
    :declines(id, trade.member),
    :keeps_item(trade.gives),
    :leaves(trade.member),
  ]
  var chosen = @choices[0]
  live name = words.short_name(state.club, trade.member)
  live outcome = @chosen.preview(state.club, calendar.today)

  <dialog.Dialog aria-label="{@name} withdraws" on.close={on.close()}>
    <form
      on.submit={
        record(copy @name, @chosen)
        on.close()
      }
    >
      <h2>"{@name} withdraws"</h2>
      <fieldset>
        <legend>"What has changed?"</legend>
        for choice in @choices key choice {
          <label>
            <input
              type="radio"
              name="reason"
              checked={@chosen == choice}
              on.change={@chosen = choice}
            />
            "{@name} {describe(choice, trade)}"
          </label>
        }
      </fieldset>
      <div class="preview" role="status">
        match @outcome {
          :possible(after, called_off) => <Consequences after={after} rings={called_off}/>
          :refused(refusal) => <p class="danger">{refusal.message}</p>
        }
      </div>
      <footer>
        <button type="button" on.click={on.close()}>"Keep the ring"</button>
        <button class="danger" disabled={@outcome is :refused(_)}>"Record withdrawal"</button>
      </footer>
    </form>
  </dialog.Dialog>
}

view Consequences(after: Club, rings: [RingId]) {
  live proposal = plan.propose(after)

  subject = if rings.size == 1 { "The ring" } else { "{rings.size} rings" }

  <strong>"{subject} will be called off, and then:"</strong>
  for id in rings {
    <Outlook club={after} proposal={@proposal} circle={after.ring(id).circle}/>
  }
}
