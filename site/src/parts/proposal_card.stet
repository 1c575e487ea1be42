import ./clicks
import ./ring_card { RingCard, TradeRow }
import ./ring_diagram { RingDiagram }
import ../rules/circle { Circle }
import ../rules/standing
import ../state
import ../state/calendar
import ../state/changes
import ../words

pub fn start(circle: Circle) {
  news = "Started a ring for {words.people_in(state.club, circle)}."
  changes.attempt_and_tell(news, (edit club, today) => _ = club.start_ring(circle, today))
}

pub view ProposalCard(circle: Circle) {
  live front = state.places.first_where(place => circle.has_member(place.member))

  <RingCard circle={circle} class="proposal">
    view drawing() {
      <RingDiagram circle={circle} caption={words.size_label(circle)}/>
    }
    view badges() {
      if standing.is_replacement(state.club, circle) {
        <span class="badge warning">"Replacement"</span>
      }
    }

    <ol class="trades">
      for position in 0..circle.size() { <TradeRow circle={circle} position={position}/> }
    </ol>
    <footer>
      if @front is some(place) {
        name = words.short_name(state.club, place.member)
        <p class="reason">"{name} has waited {words.days(place.since, calendar.today)}."</p>
      }
      <button
        class="primary"
        aria-label="Start ring for {words.people_in(state.club, circle)}"
        on.click={if not clicks.is_repeat(event) { start(circle) }}
      >
        "Start ring"
      </button>
    </footer>
  </RingCard>
}
