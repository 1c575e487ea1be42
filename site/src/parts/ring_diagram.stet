// Draws a ring as people round a circle, with each item traveling clockwise to the one who gets it.
import ./geometry
import ../rules/circle { Circle }
import ../rules/ids { MemberId }
import ../state
import ../words

const radius = 104.0
const clearance = 0.058  // This many turns keep an arrow clear of the people at its ends.

pub view RingDiagram(
  circle: Circle,
  caption: Str,
  agreed: Set<MemberId> = Set(),
  handed_over: Set<MemberId> = Set(),
) {
  step = 1.0 / F64(circle.size())

  // The trades are also listed in words beside the drawing.
  <svg class="ring-diagram" viewBox="-138 -138 276 276" aria-hidden="true">
    <text class="caption">{caption}</text>
    for position, trade in circle.trades {
      // Each person gives to the one before them, so the people run counterclockwise.
      at = -F64(position) * step
      <Delivery
        from={at}
        to={at + step}
        picture={state.club.item(trade.gives).listing.picture}
        is_done={handed_over.has(trade.member)}
      />
      <Person member={trade.member} at={at} has_agreed={agreed.has(trade.member)}/>
    }
  </svg>
}

view Delivery(from: F64, to: F64, picture: Str, is_done: Bool) {
  tip = to - clearance

  <g class="delivery" class.done={is_done}>
    <path class="track" d={geometry.arc(radius, from + clearance, tip)}/>
    <path
      class="arrowhead"
      d="M 4 0 L -7 6 L -7 -6 Z"
      transform="{geometry.move_to(radius, tip)} rotate({(tip * 360.0).to_fixed(1)})"
    />
    <g class="parcel" transform={geometry.move_to(radius, (from + to) / 2.0)}>
      <circle r="19"/>
      <text>{picture}</text>
    </g>
  </g>
}

view Person(member: MemberId, at: F64, has_agreed: Bool) {
  name = words.shortened(words.short_name(state.club, member), 9)

  <g class="person" class.agreed={has_agreed} transform={geometry.move_to(radius, at)}>
    <circle r="30"/>
    <text class.long={name.char_count() > 6}>{name}</text>
  </g>
}
