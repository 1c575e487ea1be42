// Asks why someone is backing out of a ring, and shows what would follow before it's recorded.
import time { Date }
import widgets/dialog
import ./replacements { Outlook }
import ../rules/circle { Trade }
import ../rules/club { Club }
import ../rules/ids { RingId }
import ../rules/plan
import ../rules/refusal { Refusal }
import ../rules/standing
import ../state
import ../state/calendar
import ../state/changes
import ../words

type Reason = declines | keeps_item | leaves

fn withdraw(edit club: Club, ring: RingId, trade: Trade, reason: Reason, today: Date) {
  match reason {
    :declines => club.decline(ring, trade.member, today)
    :keeps_item => club.withdraw_item(trade.gives, today)
    :leaves => club.leave(trade.member, today)
  }
}

fn record(ring: RingId, trade: Trade, reason: Reason) {
  news = "{words.short_name(state.club, trade.member)} withdrew from a ring."
  _ = changes.attempt(news, (edit club, today) => withdraw(edit club, ring, trade, reason, today))
}

type Preview = possible(Club) | refused(Refusal)

fn preview(take club: Club, ring: RingId, trade: Trade, reason: Reason, today: Date) -> Preview {
  withdraw(edit club, ring, trade, reason, today) catch refusal { return :refused(refusal) }
  :possible(club)
}

pub view WithdrawalDialog(id: RingId, trade: Trade, on.close) {
  var reason = Reason.declines
  live name = words.short_name(state.club, trade.member)
  live outcome = preview(state.club, id, trade, @reason, calendar.today)

  <dialog.Dialog aria-label="{@name} withdraws" on.close={on.close()}>
    <form
      on.submit={
        record(id, trade, @reason)
        on.close()
      }
    >
      <h2>"{@name} withdraws"</h2>
      <fieldset>
        <legend>"What has changed?"</legend>
        for choice in Reason.all {
          <label>
            <input
              type="radio"
              name="reason"
              checked={@reason == choice}
              on.change={@reason = choice}
            />
            match choice {
              :declines => "{@name} no longer wants {words.owned_item(state.club, trade.gets)}"
              :keeps_item => "{@name} is taking {words.item_name(state.club, trade.gives)} off offer"
              :leaves => "{@name} is leaving the club, and any other rings"
            }
          </label>
        }
      </fieldset>
      <div class="preview" role="status">
        match @outcome {
          :possible(after) => <Consequences after={after}/>
          :refused(refusal) => <p class="danger">{refusal.message}</p>
        }
      </div>
      <footer>
        <button type="button" on.click={on.close()}>"Keep the ring"</button>
        <button class="danger" disabled={@outcome is :refused(_)}>"Record withdrawal"</button>
      </footer>
    </form>
  </dialog.Dialog>
}

view Consequences(after: Club) {
  live rings = standing.called_off_between(state.club, after)
  live proposal = plan.propose(after)

  subject = if @rings.size == 1 { "The ring" } else { "{@rings.size} rings" }

  <strong>"{subject} will be called off, and then:"</strong>
  for id in @rings {
    <Outlook club={after} proposal={@proposal} circle={after.ring(id).circle}/>
  }
}
