// When a click removes a card, the next one slides under the pointer. The second half of a double
// click mustn't act on that one.
pub fn is_repeat(click: PointerEvent) -> Bool { click.click_count > 1 }
