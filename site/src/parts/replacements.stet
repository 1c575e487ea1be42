// After a withdrawal, says what becomes of each person, and offers the rings that can take its
// place.
import icons { Icon }
import ./proposal_card { ProposalCard }
import ../rules/circle { Circle, Trade }
import ../rules/club { Club }
import ../rules/plan { Plan }
import ../rules/standing
import ../state
import ../state/changes
import ../words

pub view Replacements() {
  live rings = changes.just_called_off.map(id => state.club.ring(id))
  live circles =
    state.proposal.circles.filter(it => @rings.any(ring => state.club.clash(ring.circle, it)))
  live has_restarted = @rings.any(ring => {
    ring.circle.trades.any(trade => state.club.ring_holding(trade.gives) is not none)
      or state.active_rings.any(
        id => state.club.serve_one_request(ring.circle, state.club.ring(id).circle)
      )
  })

  // The withdrawal may have been recorded far down the page.
  task come_into_view {
    restart on changes.just_called_off

    Window.focus("replacements")
  }

  <section class="replacements cards" id="replacements" aria-label="Replacements" tabindex="-1">
    <header>
      <h2>
        if not @circles.is_empty() {
          "{@circles.size.with_noun("replacement ring", "replacement rings")} found"
        } else if @has_restarted {
          "A replacement has started"
        } else {
          "No replacement ring for now"
        }
      </h2>
      <button
        class="ghost icon"
        aria-label="Close replacements"
        on.click={changes.forget_called_off()}
      >
        <Icon name={icons.x}/>
      </button>
    </header>
    for position, ring in @rings key position {
      <div>
        <p class="cause">
          "The ring of {words.people_in(state.club, ring.circle)} is off. "
          {words.ending(state.club, ring)}
        </p>
        <Outlook club={state.club} proposal={state.proposal} circle={ring.circle}/>
      </div>
    }
    for circle in @circles key circle { <ProposalCard circle={circle}/> }
  </section>
}

// Lists what's next for each item of a ring that has been called off in this club, and for each
// request that it leaves to another ring.
pub view Outlook(club: Club, proposal: Plan, circle: Circle) {
  live standings = standing.of_items(club, proposal)

  <ul class="outlook">
    for trade in circle.trades {
      <li data-standing={@standings[trade.gives].name}>
        "{words.owned_item(club, trade.gives)}: "
        match @standings[trade.gives] {
          :proposed => "a new ring with {partners(club, proposal, trade)}."
          :waiting => "back to waiting."
          :withdrawn => "off offer."
          :in_ring => "in a new ring."
          :swapped => "swapped."
        }
      </li>
    }
    for trade in circle.trades {
      request = club.request_served(trade.member, trade.gets) else continue
      other =
        proposal.circles.first_where(it => club.requests_met_by(it).has(request)) else continue
      if other.has_item(trade.gives) { continue }
      <li data-standing="proposed">
        "{words.request_name(club, request)}: a new ring with {others_in(club, other, trade)}."
      </li>
    }
  </ul>
}

fn partners(club: Club, proposal: Plan, trade: Trade) -> Text {
  circle = proposal.circle_with(trade.gives) else panic("this item is in a proposal")
  others_in(club, circle, trade)
}

fn others_in(club: Club, circle: Circle, trade: Trade) -> Text {
  words.names(club, circle.trades.map(it => it.member).filter(member => member != trade.member))
}
