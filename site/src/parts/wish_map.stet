// Draws every item on offer round one large circle, with an arrow for each accepted trade.
import ./geometry { Point }
import ../rules/club { Wish, wish_for }
import ../rules/ids { ItemId }
import ../rules/standing { Standing }
import ../state
import ../words

const node_radius = 22.0
const max_level_labels = 22  // With more items than this, labels have to fan out to fit.

// A few requests can cover more trades than a browser can draw quickly, or than anyone could read.
const max_request_arrows = 2000

pub live is_crowded =
  state.trades.count(wish => not state.club.wishes.has(wish)) > max_request_arrows

pub view WishMap(selected: ItemId?, on.select: ItemId) {
  live items = items_by_ring()
  live radius = max(225.0, 9.5 * F64(@items.size))
  live turns =
    Map.of(List.filled_by(@items.size, i => i), i => (@items[i], F64(i) / F64(@items.size)))
  live ring_wishes = wishes_in_rings()
  live arrows = state.trades.filter(wish => {
    not @is_crowded
      or selected == wish.gives
      or selected == wish.gets
      or @ring_wishes.has(wish)
      or state.club.wishes.has(wish)
  })

  live is_fanned = @items.size > max_level_labels

  half_width = @radius + 170.0
  half_height = @radius + if @is_fanned { 170.0 } else { 72.0 }

  <svg
    class="wish-map"
    class.has-selection={selected is not none}
    viewBox="{-half_width} {-half_height} {2.0 * half_width} {2.0 * half_height}"
  >
    for wish in @arrows key wish {
      from = @turns.get(wish.gives) else continue
      to = @turns.get(wish.gets) else continue
      <Arrow
        from={geometry.on_circle(@radius, from)}
        to={geometry.on_circle(@radius, to)}
        standing={if @ring_wishes.has(wish) { state.standings[wish.gives] } else { :waiting }}
        is_lit={selected == wish.gives or selected == wish.gets}
      />
    }
    for id, turn in @turns key id {
      <Node
        id={id}
        radius={@radius}
        turn={turn}
        is_fanned={@is_fanned}
        is_selected={selected == id}
        on.select={on.select(id)}
      />
    }
  </svg>
}

// The items of each ring stand side by side, so that the ring shows as a small loop.
fn items_by_ring() -> List<ItemId> {
  var items = Set.of(wishes_in_rings().map(wish => wish.gives))
  for id, standing in state.standings {
    if standing is :waiting { items.add(id) }
  }

  items.keys()
}

fn wishes_in_rings() -> Set<Wish> {
  circles = state.proposal.circles + state.active_rings.map(id => state.club.ring(id).circle)
  Set.of(circles.flat_map(circle => circle.trades.map(wish_for)))
}

view Arrow(from: Point, to: Point, standing: Standing, is_lit: Bool) {
  bend = geometry.bend_between(from, to)
  start = from.toward(bend, node_radius)
  tip = to.toward(bend, node_radius + 6.0)

  <g class="wish" class.lit={is_lit} data-standing={standing.name}>
    <path class="line" d="M {start.text()} Q {bend.text()} {tip.text()}"/>
    <path
      class="head"
      d="M 4 0 L -6 5 L -6 -5 Z"
      transform="translate({tip.text()}) rotate({bend.degrees_to(to).to_fixed(1)})"
    />
  </g>
}

view Node(id: ItemId, radius: F64, turn: F64, is_fanned: Bool, is_selected: Bool, on.select) {
  item = state.club.items.get(id) else return

  <g
    class="node"
    role="button"
    tabindex="0"
    aria-label={words.owned_item(state.club, id)}
    aria-pressed={is_selected}
    data-standing={state.standings[id].name}
    transform={geometry.move_to(radius, turn)}
    on.click={on.select()}
    on.keydown.enter={on.select()}
    on.keydown.space.prevent={on.select()}
  >
    <circle r={node_radius}/>
    <text class="emoji">{item.listing.picture}</text>
    <g transform={label_transform(turn, is_fanned)} text-anchor={label_anchor(turn, is_fanned)}>
      <text class="name" y="-8">{words.shortened(words.item_name(state.club, id), 18)}</text>
      <text class="owner" y="8">
        {words.shortened(words.short_name(state.club, item.owner), 18)}
      </text>
    </g>
  </g>
}

fn label_transform(turn: F64, is_fanned: Bool) -> Text {
  if not is_fanned {
    offset = geometry.on_circle(node_radius + 8.0, turn)
    return "translate({Point { x: offset.x, y: offset.y * 1.45 }.text()})"
  }

  // Those on the left are turned half way round, so that they aren't upside down.
  degrees = turn * 360.0 + if turn < 0.5 { -90.0 } else { 90.0 }
  "{geometry.move_to(node_radius + 8.0, turn)} rotate({degrees.to_fixed(1)})"
}

fn label_anchor(turn: F64, is_fanned: Bool) -> Literal {
  if not is_fanned and (turn == 0.0 or turn == 0.5) { return "middle" }
  if turn < 0.5 { "start" } else { "end" }
}
