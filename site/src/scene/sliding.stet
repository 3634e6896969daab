// Slides marks along their fits until they're clear of each other. Bows and a chain's numbers are
// both placed in this way, and differ in their size and in which places they like.
import ../rules/fits { Fit }
import ./curves { Along, Curve, Point }
import ./layout { Layout }

// The box that a mark takes up, around its place.
pub data Footprint { width: F64, height: F64 }

pub fn are_clear(a: Point, a_size: Footprint, b: Point, b_size: Footprint) -> Bool {
  (a.x - b.x).abs() >= (a_size.width + b_size.width) / 2.0
    or (a.y - b.y).abs() >= (a_size.height + b_size.height) / 2.0
}

// Gives a place to a mark on each of the lines. Each in turn goes to the choice with the most
// merit, of those that are clear of the other marks. If there are `starts`, one for each, the marks
// wait there for their turns, and one that has no such choice stays put.
pub fn slide<Merit: Ordered>(
  lines: [Curve],
  size: Footprint,
  choices: [Along],
  merit: fn(Int, Along) -> Merit,
  starts: [Point] = [],
) -> List<Point> {
  var places = List<Point>()
  for at, line in lines {
    others = copy places + starts[min(at + 1, starts.size)..]
    free = choices.filter(along => {
      place = line.at(along)
      others.all(other => are_clear(other, size, place, size))
    })

    best = free.max_by(along => merit(at, along)).map(along => line.at(along))
    places.push(best else starts.get(at) else panic("a mark with no start has to have room"))
  }

  places
}

// A mark at a crossing would seem to be on both fits. This is how far it is from the nearest of the
// others, as `gap_to` measures that. More than `ample` is no better.
pub fn room_beside(
  layout: Layout,
  fit: Fit,
  among: [Fit],
  ample: F64,
  gap_to: fn(Curve) -> F64,
) -> F64 {
  var room = ample
  for other in among {
    if other != fit { room = min(room, gap_to(layout.fit(other)).abs()) }
  }

  room
}
