// The pieces that a proposal and a started ring have in common.
import icons { Icon }
import ../rules/circle { Circle, Trade }
import ../rules/ids { ItemId }
import ../state
import ../words

pub view RingCard(circle: Circle, drawing: view(), badges: view(), children: view(), ...article) {
  title = words.people_in(state.club, circle)

  <article class="ring-card" aria-label={title} ...>
    <div class="drawing">drawing()</div>
    <div class="details">
      <header>
        <h3>{title}</h3>
        badges()
      </header>
      children()
    </div>
  </article>
}

// One person's side of a ring. The children are any controls for that person.
pub view TradeRow(circle: Circle, position: Size, children: view()) {
  trade = circle.trades.get(position) else return
  receiver = circle.receiver(position)
  destination = state.club.office_name(receiver)
  office = state.club.office_name(trade.member)

  <li class="trade">
    <div class="who">
      <strong>{state.club.member(trade.member).name}</strong>
      <small>{office}</small>
    </div>
    <div class="terms">
      <p class="gives">
        <span class="verb">"gives"</span> " "
        <ItemName item={trade.gives}/>
        " to {words.short_name(state.club, receiver)}"
        if destination != office {
          <span class="trip">" " <Icon name={icons.truck}/> "in {destination}"</span>
        }
      </p>
      <p class="gets">
        <span class="verb">"gets"</span> " "
        <ItemName item={trade.gets}/>
        " from {words.short_name(state.club, circle.giver(position))}"
      </p>
      <RequestNotice trade={trade}/>
    </div>
    children()
  </li>
}

pub view RequestNotice(trade: Trade) {
  if words.request_notice(state.club, trade) is some(notice) { <p class="by-request">{notice}</p> }
}

pub view ItemName(item: ItemId) {
  <b class="item-name">{words.item_name(state.club, item)}</b>
}
