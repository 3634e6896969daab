// The bows that mark the ribbons that the player pinned.
import ../rules/fits { Fit }
import ./curves { Point }
import ./layout { Layout }

// These include the outline.
pub const bow_width = 46.0
pub const bow_height = 26.5

// How far down its ribbon a bow can be tied, in order of preference. Every fit is at the same
// height at each of these, so they make eight rows, a bow's height apart. However the ribbons
// cross, the other seven bows leave a row free.
const rows: List<F64> = [0.284, 0.716, 0.542, 0.458, 0.181, 0.819] + last_resorts

// A slip's labels lie in these rows, and are large enough to cover a bow.
const last_resorts: List<F64> = [0.374, 0.626]

// Ties a bow on each of `bowed`, which are some or all of the ribbons that are drawn.
pub view Bows(layout: Layout, bowed: [Fit], drawn: [Fit]) {
  places = places_for(layout, bowed, drawn)

  <g class="bows">
    for at, ribbon in bowed key (ribbon.arm, ribbon.sleeve) {
      <g transform="translate({places[at].text()})">
        <path d="M0 0L-19-12Q-24 0-19 12ZM0 0L19-12Q24 0 19 12Z"/>
        <circle r="5"/>
      </g>
    }
  </g>
}

pub fn places_for(layout: Layout, bowed: [Fit], drawn: [Fit]) -> List<Point> {
  var places = List<Point>()
  for ribbon in bowed {
    line = layout.fit(ribbon)
    free = rows.filter(row => places.all(place => are_clear(place, line.at(row))))
    best = free.max_by(row => (not last_resorts.has(row), room_beside(layout, ribbon, drawn, row)))
      else panic("there's a row for each arm")
    places.push(line.at(best))
  }

  places
}

fn are_clear(a: Point, b: Point) -> Bool {
  (a.x - b.x).abs() >= bow_width or (a.y - b.y).abs() >= bow_height
}

// A bow at a crossing would seem to be on both ribbons. More room than its own width is no better.
fn room_beside(layout: Layout, ribbon: Fit, drawn: [Fit], row: F64) -> F64 {
  var room = bow_width
  for other in drawn {
    if other == ribbon { continue }
    room = min(room, (layout.fit(other).at(row).x - layout.fit(ribbon).at(row).x).abs())
  }

  room
}
