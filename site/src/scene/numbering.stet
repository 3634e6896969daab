// A chain's legs, and where their numbers go, so that none hides another.
//
// Each number starts at a berth on its leg, and no two berths touch in any chain. Then each in turn
// slides to the best place that's clear of the rest. It can always stay put, so it never runs out
// of room.
import ../rules/fits { Fit }
import ./bows { bow_height, bow_width }
import ./curves { Point }
import ./layout { Layout }

// This includes the outline, and a hair to spare.
const number_size = 33.5

// A leg is a link, which goes down an unpinned fit, or else it comes back up a ribbon.
pub data Leg { fit: Fit, is_link: Bool }

pub fn legs_of(links: [Fit]) -> List<Leg> {
  var legs = List<Leg>()
  for at, link in links {
    if at > 0 {
      legs.push(Leg { fit: Fit { arm: link.arm, sleeve: links[at - 1].sleeve }, is_link: false })
    }

    legs.push(Leg { fit: link, is_link: true })
  }

  legs
}

// No two links share a sleeve, so there's room for all of theirs just above the cuffs.
const link_berth = 0.91

// No two ribbons share an arm, so theirs go by arm. Arms that are far enough apart share a row.
const ribbon_berths: List<F64> = [0.19, 0.32, 0.19, 0.54, 0.19, 0.32, 0.19, 0.68]

// A berth, like any other stop on a leg, is given by how far down the fit it is.
fn Leg.berth(self) -> F64 {
  if @is_link { link_berth } else { ribbon_berths[@fit.arm] }
}

// These keep clear of the arms' tags and the cuffs.
const stops: List<F64> = List.filled_by(33, at => 0.2 + 0.02 * F64(at))

// A number is best a little before the middle of its leg, which shows the way that the chain goes.
fn Leg.best_stop(self) -> F64 {
  if @is_link { 0.38 } else { 0.62 }
}

pub fn number_places(layout: Layout, legs: [Leg], bow_places: [Point]) -> List<Point> {
  var places = legs.map(leg => layout.fit(leg.fit).at(leg.berth()))
  for at, leg in legs {
    line = layout.fit(leg.fit)
    others = places[..at] + places[at + 1..]
    free = stops.filter(stop => others.all(other => are_clear(other, line.at(stop))))
    best = free.max_by(stop => {
      spares_bows = not bow_places.any(bow => covers(line.at(stop), bow))
      (room_beside(layout, leg, legs, stop), spares_bows, -(stop - leg.best_stop()).abs())
    }) else continue

    places[at] = line.at(best)
  }

  places
}

fn are_clear(a: Point, b: Point) -> Bool {
  (a.x - b.x).abs() >= number_size or (a.y - b.y).abs() >= number_size
}

fn covers(number: Point, bow: Point) -> Bool {
  (number.x - bow.x).abs() < (number_size + bow_width) / 2.0
    and (number.y - bow.y).abs() < (number_size + bow_height) / 2.0
}

// At this distance from the other legs, it's plain which one a number is on.
const ample_room = 40.0

// A number at a crossing would seem to be on both legs.
fn room_beside(layout: Layout, leg: Leg, legs: [Leg], stop: F64) -> F64 {
  place = layout.fit(leg.fit).at(stop)
  var room = ample_room
  for other in legs {
    if other != leg {
      room = min(room, layout.fit(other.fit).sideways_to(stop, place).abs())
    }
  }

  room
}
