// Where everything goes in the picture. The octopus is at the top and the cardigan at the bottom,
// and the fits cross the water between them.
import ../rules/fits { Arm, Fit, Sleeve, Spot, arm_count }
import ./curves { Curve, Point, point }

pub data Layout { is_narrow: Bool, sleeve_count: Int }

const tip_y = 290.0

pub fn Layout.width(self) -> F64 {
  if @is_narrow { 560.0 } else { 1000.0 }
}

pub fn Layout.height(self) -> F64 { 790.0 }
pub fn Layout.middle(self) -> F64 { @width() / 2.0 }

const cuff_y = 545.0

// How far one of a row of things is from its middle, from -1 at the left to 1 at the right.
fn lean(index: Int, count: Int) -> F64 { F64(2 * index) / F64(count - 1) - 1.0 }

// The tip of an arm, or the cuff of a sleeve.
pub fn Layout.place(self, spot: Spot) -> Point {
  match spot {
    :arm(arm) => point(@middle() + lean(arm, arm_count) * @width() * 0.42, tip_y)
    :sleeve(sleeve) => point(@middle() + lean(sleeve, @sleeve_count) * @width() * 0.45, cuff_y)
  }
}

pub fn Layout.arm(self, arm: Arm) -> Curve {
  side = lean(arm, arm_count)
  root = point(@middle() + side * 50.0, 150.0 - side.abs() * 8.0)
  tip = @place(:arm(arm))
  Curve {
    from: root,
    toward: point(root.x + (tip.x - root.x) * 0.6 * side.abs(), 262.0 - side.abs() * 50.0),
    via: point(
      tip.x + (side / side.abs()) * @width() * 0.045,
      205.0 - side * side * @width() * 0.17,
    ),
    to: tip,
  }
}

pub fn Layout.sleeve(self, sleeve: Sleeve) -> Curve {
  side = lean(sleeve, @sleeve_count)
  root = point(@middle() + side * 70.0, 690.0 + side * side * 52.0)
  cuff = @place(:sleeve(sleeve))
  Curve {
    from: root,
    toward: point(root.x + (cuff.x - root.x) * 0.7, 622.0 + side.abs() * 132.0),
    via: point(cuff.x, 625.0 + side.abs() * 105.0),
    to: point(cuff.x, cuff.y + 12.0),
  }
}

// The line of a fit. It's nearly straight, which is the easiest kind to follow across others.
pub fn Layout.line(self, from: Spot, to: Spot) -> Curve {
  (start, end) = (@place(from), @place(to))
  pull = (end.y - start.y) * 0.15
  Curve {
    from: start,
    toward: point(start.x, start.y + pull),
    via: point(end.x, end.y - pull),
    to: end,
  }
}

pub fn Layout.fit(self, fit: Fit) -> Curve { @line(:arm(fit.arm), :sleeve(fit.sleeve)) }

pub fn Layout.ball(self) -> Point { point(@width() * 0.2, 58.0) }

// The loose yarn between the ball and the first arm.
pub fn Layout.cast_on(self, first: Spot) -> Curve {
  (ball, tip) = (@ball(), @place(first))

  // A long one hangs lower, to keep clear of the face.
  sag = ((tip.x - ball.x) * 1.2).clamp(50.0, 230.0)
  Curve {
    from: ball,
    toward: point(ball.x - 60.0, ball.y + sag),
    via: point(tip.x - 50.0, tip.y - 110.0),
    to: tip,
  }
}

// The order in which to draw a row of arms or sleeves, so that the inner ones lie over the outer.
pub fn outside_in(count: Int) -> List<Int> {
  List.filled_by(count, index => index).sorted_by(index => min(index, count - 1 - index))
}
