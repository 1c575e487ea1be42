// All the wishes at once, and every ring that one item could go into.
import locale
import extra/zoomable { Zoomable }
import ../parts/clicks
import ../parts/proposal_card
import ../parts/ring_card { RequestNotice }
import ../parts/wish_map { WishMap }
import ../rules/circle { Circle }
import ../rules/graph
import ../rules/ids { ItemId }
import ../rules/links
import ../state
import ../words

const max_rings_shown = 8

pub view MapScreen() {
  var clicked: ItemId? = none
  live selected = if @clicked is some(id) and is_shown(id) { id } else { none }

  <title>"Map · Staff Swap Circle"</title>
  <header class="screen-title">
    <hgroup>
      <h1>"{state.trades.size.with_noun("wish", "wishes")} on the map"</h1>
      <p>"Each arrow points from a thing to something that its owner would accept for it."</p>
    </hgroup>
    <select
      aria-label="Thing to look at"
      value={@selected.map(id => Int(id))}
      on.change={@clicked = value.map(id => ItemId(id))}
    >
      <option value="">"Choose a thing"</option>
      for id in sorted_items() {
        <option value="{Int(id)}">{words.owned_item(state.club, id)}</option>
      }
    </select>
  </header>
  if state.standings.all((_, standing) => standing.is_gone()) {
    <p class="panel blank">"The map fills in as you add things and wishes."</p>
  } else {
    <div class="with-aside">
      <section class="panel" aria-label="Drawing">
        <Zoomable label="Map of wishes">
          <WishMap
            selected={@selected}
            on.select={@clicked = if @selected == value { none } else { value }}
          />
        </Zoomable>
        <ul class="legend">
          <li data-standing="proposed">"In a proposal"</li>
          <li data-standing="in_ring">"In a ring under way"</li>
          <li>"Other wishes"</li>
        </ul>
        if wish_map.is_crowded {
          <p class="muted">
            "Requests cover too many trades to draw at once. Choose a thing to see all of its arrows."
          </p>
        }
      </section>
      <aside aria-live="polite">
        if @selected is some(id) {
          <Details id={id}/>
        } else {
          <p class="panel blank">
            "Choose a thing to see its wishes, and the rings that it could go into."
          </p>
        }
      </aside>
    </div>
  }
}

fn is_shown(id: ItemId) -> Bool { state.standings.get(id)?.is_gone() == false }

fn sorted_items() -> List<ItemId> {
  var ids = state.club.items.keys().filter(is_shown)
  locale.sort_by(edit ids, id => words.owned_item(state.club, id))
  ids
}

view Details(id: ItemId) {
  live accepts = links.of(state.club, state.standings, id).accepts
  live takers = state.trades.filter(wish => wish.gets == id).map(wish => wish.gives)

  standing = state.standings[id]

  <section class="panel chosen" aria-label="Chosen thing">
    <h2>"{state.club.item(id).listing.picture} {words.item_name(state.club, id)}"</h2>
    <p class="muted">
      "{state.club.owner(id).name}, {state.club.office_name(state.club.item(id).owner)} "
      <span class="badge" data-standing={standing.name}>{standing.label}</span>
    </p>
    <ItemList title="Would accept" items={@accepts} kinds={links.kinds_accepted(state.club, id)}/>
    <ItemList title="Others would give" items={@takers}/>
  </section>
  if standing.is_free() { <PossibleRings id={id}/> }
}

view ItemList(title: Str, items: [ItemId], kinds: [Text] = []) {
  <h3>{title}</h3>
  <ul class="wishes" aria-label={title}>
    for kind in kinds { <li class="any">"Any {kind}"</li> }
    for id in items {
      <li>"{state.club.item(id).listing.picture} {words.owned_item(state.club, id)}"</li>
    }
  </ul>
  if items.is_empty() and kinds.is_empty() { <p class="muted">"Nothing yet"</p> }
}

view PossibleRings(id: ItemId) {
  live circles = graph.circles_with(state.club, id, max_rings_shown + 1)

  <section class="panel possible" aria-label="Possible rings" tabindex="-1">
    <h2>"Possible rings"</h2>
    if @circles.is_empty() {
      <p class="muted">"No ring of free things closes through this one."</p>
    }
    <ul>
      for circle in @circles[..min(@circles.size, max_rings_shown)] key circle {
        <PossibleRing circle={circle}/>
      }
    </ul>
    if @circles.size > max_rings_shown {
      <p class="muted">"These are the {max_rings_shown} shortest."</p>
    }
    if not state.club.requests_in_hand([]).is_empty() {
      <p class="muted">
        "A ring is left out if it would bring someone a second thing for one request."
      </p>
    }
  </section>
}

view PossibleRing(circle: Circle) {
  people = words.people_in(state.club, circle)
  rivals = state.proposal.circles.filter(other => state.club.clash(other, circle))
  is_proposed = rivals.any(other => other.trades.all(trade => circle.trades.has(trade)))

  <li>
    <div>
      <strong>{people}</strong>
      <p>{circle.trades.map(trade => words.item_name(state.club, trade.gives)).join(" → ")}</p>
      for trade in circle.trades { <RequestNotice trade={trade}/> }
      <p class="muted">
        if is_proposed {
          "This one is proposed."
        } else {
          "It would displace {rivals.size.with_noun("proposal", "proposals")}."
        }
      </p>
    </div>
    <button
      class="small"
      aria-label="Start ring for {people}"
      on.click={if not clicks.is_repeat(event) { proposal_card.start(circle) }}
    >
      "Start"
    </button>
  </li>
}
