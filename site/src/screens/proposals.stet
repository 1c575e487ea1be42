// The first screen: the rings that could start now, and who is waiting.
import avatar { Avatar }
import ../parts/first_steps { FirstSteps }
import ../parts/proposal_card { ProposalCard }
import ../parts/worth_asking { WorthAsking }
import ../rules/queue { Place }
import ../state
import ../state/calendar
import ../words

pub view Proposals() {
  live served = state.places.count(place => state.proposal.serves(place.member))

  <title>"Proposals · Staff Swap Circle"</title>
  <header class="screen-title">
    <hgroup>
      <h1>{headline(@served, state.places.size)}</h1>
      <p>"Each person gives one thing and gets one they asked for. Longest waits come first."</p>
    </hgroup>
  </header>
  <div class="with-aside">
    <section class="cards" aria-label="Proposed rings" tabindex="-1">
      for circle in state.proposal.circles key circle { <ProposalCard circle={circle}/> }
      if state.proposal.circles.is_empty() { <FirstSteps/> }
      if not state.proposal.is_best {
        <p class="muted">
          "There are too many combinations to compare them all, so a fairer set may exist."
        </p>
      }
    </section>
    <aside>
      <WorthAsking/>
      if not state.places.is_empty() { <Queue/> }
    </aside>
  </div>
}

fn headline(served: Int, waiting: Int) -> Text {
  if waiting == 0 { return "Nobody is waiting for a swap" }
  if served == 0 { return "No ring closes yet" }
  if served == waiting { return "Everyone who’s waiting can swap" }
  "{served} of the {waiting} people waiting can swap"
}

view Queue() {
  <section class="panel" aria-label="Queue">
    <h2>"Waiting longest"</h2>
    <ol class="queue">
      for place in state.places { <QueueRow place={place}/> }
    </ol>
  </section>
}

view QueueRow(place: Place) {
  name = state.club.member(place.member).name

  <li>
    <Avatar name={name} aria-hidden="true"/>
    <span class="name">{name}</span>
    if place.is_in_ring {
      <span class="badge">"In a ring"</span>
    } else if not state.proposal.serves(place.member) {
      <span class="badge warning">"No ring"</span>
    }
    <span class="wait">{words.days(place.since, calendar.today)}</span>
  </li>
}
