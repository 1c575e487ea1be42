// A ring that has started, with a box to tick for each agreement and each handover.
import icons { Icon }
import locale
import widgets/toasts
import ./clicks
import ./clipboard
import ./ring_card { RingCard, TradeRow }
import ./ring_diagram { RingDiagram }
import ./withdrawal_dialog { WithdrawalDialog }
import ../rules/circle { Trade }
import ../rules/ids { MemberId, RingId }
import ../rules/ring { Ring }
import ../state
import ../state/changes
import ../words

pub view ActiveCard(id: RingId, ring: Ring) {
  var withdrawing: Trade? = none
  live people = words.people_in(state.club, ring.circle)

  <RingCard circle={ring.circle} class="active">
    view drawing() {
      <RingDiagram
        circle={ring.circle}
        caption={progress(ring)}
        agreed={ring.agreed}
        handed_over={ring.handed_over}
      />
    }
    view badges() {
      if ring.stage is :final {
        <span class="badge success">"Final"</span>
      } else {
        <span class="badge">"Not final yet"</span>
      }
      <small class="muted end">"Started {locale.date(ring.started_on)}"</small>
    }

    <ol class="trades">
      for position, trade in ring.circle.trades {
        <TradeRow circle={ring.circle} position={position}>
          <Steps id={id} ring={ring} member={trade.member}/>
          if ring.can_call_off() {
            <button
              class="ghost small"
              aria-label="{state.club.member(trade.member).name} withdraws"
              on.click={@withdrawing = trade}
            >
              "Withdraws…"
            </button>
          }
        </TradeRow>
      }
    </ol>
    for position, warning in bulky_warnings(ring) key position {
      <p class="alert warning">{warning}</p>
    }
    <footer>
      <p class="reason">{next_step(ring)}</p>
      if ring.can_call_off() {
        <button
          class="ghost"
          aria-label="Cancel ring for {@people}"
          on.click={if not clicks.is_repeat(event) { cancel(id, @people) }}
        >
          "Cancel ring"
        </button>
      }
      <button
        aria-label="Copy message for {@people}"
        on.click={await clipboard.copy_to_send(message(ring), "message")}
      >
        <Icon name={icons.copy_icon}/>
        "Copy message"
      </button>
    </footer>
  </RingCard>
  if @withdrawing is some(trade) {
    <WithdrawalDialog key={trade.member} id={id} trade={trade} on.close={@withdrawing = none}/>
  }
}

fn cancel(id: RingId, people: Str) {
  news = "Canceled the ring for {people}."
  changes.attempt_and_tell(news, (edit club, today) => club.cancel_ring(id, today))
}

view Steps(id: RingId, ring: Ring, member: MemberId) {
  name = state.club.member(member).name

  <div class="steps" on.click={if clicks.is_repeat(event) { event.prevent_default() }}>
    <label>
      <input
        type="checkbox"
        aria-label="{name} agreed"
        checked={ring.agreed.has(member)}
        disabled={ring.stage is not :agreeing}
        on.change={set_agreed(id, member, checked)}
      />
      "Agreed"
    </label>
    <label>
      <input
        type="checkbox"
        aria-label="{name} handed over"
        checked={ring.handed_over.has(member)}
        disabled={ring.stage is not :final}
        on.change={set_handed_over(id, member, checked)}
      />
      "Handed over"
    </label>
  </div>
}

fn set_agreed(id: RingId, member: MemberId, has_agreed: Bool) {
  name = words.short_name(state.club, member)
  news = if has_agreed { "{name} agreed." } else { "{name} hasn’t agreed after all." }
  is_saved = changes.attempt(news, (edit club, _) => club.set_agreed(id, member, has_agreed))
  if is_saved and state.club.ring(id).stage is :final {
    toasts.show("Everyone has agreed, so the ring is final.", kind: :success)
  }
}

fn set_handed_over(id: RingId, member: MemberId, is_done: Bool) {
  name = words.short_name(state.club, member)
  news = if is_done { "{name} handed over." } else { "{name} hasn’t handed over after all." }
  is_saved = changes.attempt(news, (edit club, today) => {
    club.set_handed_over(id, member, is_done, today)
  })

  if is_saved and state.club.ring(id).stage is :completed(_) {
    toasts.show("🎉 Everything has changed hands. The ring is complete.", kind: :success)
  }
}

// Returns the people who still have to take the ring's current step.
fn holdouts(ring: Ring) -> List<MemberId> {
  done = if ring.stage is :agreeing { ring.agreed } else { ring.handed_over }
  ring.circle.trades.map(trade => trade.member).filter(member => not done.has(member))
}

fn progress(ring: Ring) -> Text {
  size = ring.circle.size()
  "{size - holdouts(ring).size} of {size} {if ring.stage is :agreeing { "agreed" } else { "handed over" }}"
}

fn next_step(ring: Ring) -> Text {
  step = if ring.stage is :agreeing { "agree" } else { "hand over" }
  "Waiting for {words.names(state.club, holdouts(ring))} to {step}."
}

// The bulky rule is only enforced as a ring starts. Someone may have moved since then, or an item
// may have been marked as bulky.
fn bulky_warnings(ring: Ring) -> List<Text> {
  state.club.stranded_trades(ring).map(trade => {
    from = state.club.office_name(state.club.item(trade.gets).owner)
    to = state.club.office_name(trade.member)
    "{words.owned_item(state.club, trade.gets)} is too bulky to send from {from} to {to}."
  })
}

fn message(ring: Ring) -> Text {
  var text = "Hi {words.people_in(state.club, ring.circle)}, here is your swap:\n\n"
  for position, trade in ring.circle.trades {
    receiver = ring.circle.receiver(position)
    text.add("• {state.club.member(trade.member).name} gives ")
    text.add("{words.item_name(state.club, trade.gives)} to {state.club.member(receiver).name} ")
    text.add("({state.club.office_name(receiver)}).\n")
  }

  for trade in ring.circle.trades {
    if words.request_notice(state.club, trade) is some(notice) { text.add("\n{notice}\n") }
  }

  for warning in bulky_warnings(ring) { text.add("\n{warning}\n") }

  if ring.stage is :agreeing {
    "{text}\nPlease tell me if you agree, and keep hold of your things until everyone has."
  } else {
    "{text}\nEveryone has agreed, so please hand your things over."
  }
}
