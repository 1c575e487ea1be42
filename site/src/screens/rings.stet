// The rings that have started: those under way, and then those that have ended.
import locale
import ../parts/active_card { ActiveCard }
import ../parts/replacements { Replacements }
import ../rules/ring { Ring }
import ../state
import ../state/changes
import ../words

pub view Rings() {
  live ended = ended_rings()

  <title>"Rings · Staff Swap Circle"</title>
  <header class="screen-title">
    <hgroup>
      <h1>
        if state.active_rings.is_empty() {
          "No rings under way"
        } else {
          "{state.active_rings.size.with_noun("ring", "rings")} under way"
        }
      </h1>
      <p>"A ring is final once everyone has agreed. Only then do things change hands."</p>
    </hgroup>
  </header>
  <section class="cards" aria-label="Rings under way" tabindex="-1">
    if not changes.just_called_off.is_empty() { <Replacements/> }
    for id in state.active_rings { <ActiveCard id={id} ring={state.club.ring(id)}/> }
    if state.active_rings.is_empty() {
      <p class="panel blank">
        <span>
          "Start one of the " <a href="#proposals">"proposals"</a> ", and follow it here."
        </span>
      </p>
    }
    if not @ended.is_empty() { <History rings={@ended}/> }
  </section>
}

// The latest to end comes first.
fn ended_rings() -> List<Ring> {
  ended = state.club.rings.values().filter(ring => not ring.is_active())
  ended.sorted_by(ring => ring.ended_on()?.day_number() else 0).reversed()
}

view History(rings: [Ring]) {
  swapped = rings.filter(ring => ring.holds_items()).sum(ring => ring.circle.size())

  <section class="panel history" aria-label="History">
    <header>
      <h2>"History"</h2>
      <p class="muted">"{swapped.with_noun("thing has", "things have")} found a new home."</p>
    </header>
    <ol>
      for position, ring in rings key position { <HistoryRow ring={ring}/> }
    </ol>
  </section>
}

view HistoryRow(ring: Ring) {
  trades = ring.circle.trades

  <li class.called-off={not ring.holds_items()}>
    <span class="pictures" aria-hidden="true">
      {trades.map(trade => state.club.item(trade.gives).listing.picture).join("")}
    </span>
    <div>
      <strong>{words.people_in(state.club, ring.circle)}</strong>
      <p class="muted">{words.ending(state.club, ring)}</p>
    </div>
    if ring.holds_items() {
      <span class="badge success">"Completed"</span>
    } else {
      <span class="badge">"Called off"</span>
    }
    if ring.ended_on() is some(day) { <small class="muted">{locale.date(day)}</small> }
  </li>
}
