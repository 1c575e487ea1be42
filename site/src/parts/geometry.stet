// Points on circles, for the drawings. Angles are in turns, clockwise from the top.
const radians_per_turn = 6.283185307179586

pub data Point { x: F64, y: F64 }

pub fn on_circle(radius: F64, turns: F64) -> Point {
  angle = turns * radians_per_turn
  Point { x: radius * angle.sin(), y: -radius * angle.cos() }
}

pub fn Point.text(self) -> Text { "{tenths(@x)} {tenths(@y)}" }

// Adding zero turns a negative zero into a plain one.
fn tenths(number: F64) -> Text { ((number * 10.0).round() / 10.0 + 0.0).to_fixed(1) }

// Returns a transform that moves something to a point on a circle.
pub fn move_to(radius: F64, turns: F64) -> Text { "translate({on_circle(radius, turns).text()})" }

// Returns the path of a clockwise arc of at most half a turn.
pub fn arc(radius: F64, from: F64, to: F64) -> Text {
  "M {on_circle(radius, from).text()} A {radius} {radius} 0 0 1 {on_circle(radius, to).text()}"
}

expect move_to(10.0, 0.0) == "translate(0.0 -10.0)" and move_to(10.0, 0.25) == "translate(10.0 0.0)"
