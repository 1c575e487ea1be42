// Points on circles, for the drawings. Angles are in turns, clockwise from the top.
const radians_per_turn = 6.283185307179586

pub data Point { x: F64, y: F64 }

pub fn on_circle(radius: F64, turns: F64) -> Point {
  angle = turns * radians_per_turn
  Point { x: radius * angle.sin(), y: -radius * angle.cos() }
}

pub fn Point.text(self) -> Text { "{tenths(@x)} {tenths(@y)}" }

// Returns the point that's this far along the way to another.
pub fn Point.toward(self, other: Point, distance: F64) -> Point {
  share = distance / @distance_to(other)
  Point { x: @x + (other.x - @x) * share, y: @y + (other.y - @y) * share }
}

fn Point.distance_to(self, other: Point) -> F64 { (other.x - @x).hypot(other.y - @y) }

pub fn Point.degrees_to(self, other: Point) -> F64 {
  (other.y - @y).atan2(other.x - @x) / radians_per_turn * 360.0
}

// Returns the control point of a curve between two points on a circle. A longer curve is pulled
// further inward, to clear what it passes. Each is also moved to one side, so that the curves there
// and back don't lie on top of each other.
pub fn bend_between(from: Point, to: Point) -> Point {
  length = from.distance_to(to)
  diameter = 2.0 * from.distance_to(Point { x: 0.0, y: 0.0 })
  reach = (1.0 - length / diameter) / 2.0
  sideways = 22.0 / length
  Point {
    x: (from.x + to.x) * reach + (to.y - from.y) * sideways,
    y: (from.y + to.y) * reach - (to.x - from.x) * sideways,
  }
}

// Adding zero turns a negative zero into a plain one.
fn tenths(number: F64) -> Text { ((number * 10.0).round() / 10.0 + 0.0).to_fixed(1) }

// Returns a transform that moves something to a point on a circle.
pub fn move_to(radius: F64, turns: F64) -> Text { "translate({on_circle(radius, turns).text()})" }

// Returns the path of a clockwise arc of at most half a turn.
pub fn arc(radius: F64, from: F64, to: F64) -> Text {
  "M {on_circle(radius, from).text()} A {radius} {radius} 0 0 1 {on_circle(radius, to).text()}"
}

expect move_to(10.0, 0.0) == "translate(0.0 -10.0)" and move_to(10.0, 0.25) == "translate(10.0 0.0)"
