// Cubic Bézier curves, and the SVG paths that are made from them.

pub data Point { x: F64, y: F64 }

pub fn point(x: F64, y: F64) -> Point { Point { x, y } }

pub fn Point.text(self) -> Text { "{@x.to_fixed(1)} {@y.to_fixed(1)}" }

// It leaves `from` in the direction of `toward`, and reaches `to` by way of `via`.
pub data Curve { from: Point, toward: Point, via: Point, to: Point }

pub fn Curve.path(self) -> Text {
  "M {@from.text()} C {@toward.text()} {@via.text()} {@to.text()}"
}

// How far along a curve something is, from 0 at its start to 1 at its end. A fit starts at its arm.
pub type Along = F64

pub fn Curve.at(self, along: Along) -> Point {
  left = 1.0 - along
  (a, b) = (left * left * left, 3.0 * left * left * along)
  (c, d) = (3.0 * left * along * along, along * along * along)
  point(
    a * @from.x + b * @toward.x + c * @via.x + d * @to.x,
    a * @from.y + b * @toward.y + c * @via.y + d * @to.y,
  )
}

// The point that's this far to one side of the curve.
pub fn Curve.beside(self, along: Along, distance: F64) -> Point {
  (here, ahead) = (@at(along), @at(along + 0.01))
  (dx, dy) = (ahead.x - here.x, ahead.y - here.y)
  scale = distance / (dx * dx + dy * dy).sqrt()
  point(here.x - dy * scale, here.y + dx * scale)
}

// How far to one side of the curve a point is, as seen from this far along it.
pub fn Curve.sideways_to(self, along: Along, place: Point) -> F64 {
  (here, aside) = (@at(along), @beside(along, 1.0))
  (place.x - here.x) * (aside.x - here.x) + (place.y - here.y) * (aside.y - here.y)
}

const outline_points = 40

// The outline of a limb that narrows evenly along the curve, leaving out the part before `start`.
pub fn Curve.tapered(self, root_radius: F64, tip_radius: F64, start: Along = 0.0) -> Text {
  var left = List<Text>(), right = List<Text>()
  for index in 0..=outline_points {
    along = start + (1.0 - start) * F64(index) / F64(outline_points)
    radius = root_radius + (tip_radius - root_radius) * along
    left.push(@beside(along, radius).text())
    right.push(@beside(along, -radius).text())
  }

  "M {(left + right.reversed()).join(" L ")} Z"
}
