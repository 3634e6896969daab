// A chain's legs, and where their numbers go, so that none hides another.
//
// Each number has a start on its leg, and no two starts touch in any chain. A number can always
// stay there, so sliding never runs out of room.
import ../rules/fits { Fit }
import ./bows { Bow, bow_size }
import ./curves { Along, Point }
import ./layout { Layout }
import ./sliding { Footprint, are_clear, room_beside, slide }

// This includes the outline, and a hair to spare.
const number_size = Footprint { width: 33.5, height: 33.5 }

// A leg is a link, which goes down an unpinned fit, or else it comes back up a ribbon.
pub data Leg { fit: Fit, is_link: Bool }

pub fn legs_of(links: [Fit]) -> List<Leg> {
  var legs = List<Leg>()
  for at, link in links {
    if at > 0 {
      legs.push(Leg { fit: Fit { arm: link.arm, sleeve: links[at - 1].sleeve }, is_link: false })
    }

    legs.push(Leg { fit: link, is_link: true })
  }

  legs
}

// No two links share a sleeve, so there's room for all of their numbers just above the cuffs.
const link_start: Along = 0.91

// No two ribbons share an arm, so theirs go by arm. Arms that are far enough apart share a height.
const ribbon_starts: List<Along> = [0.19, 0.32, 0.19, 0.54, 0.19, 0.32, 0.19, 0.68]

fn Leg.start(self) -> Along {
  if @is_link { link_start } else { ribbon_starts[@fit.arm] }
}

// These keep clear of the arms' tags and the cuffs.
const choices: List<Along> = List.filled_by(33, at => 0.2 + 0.02 * F64(at))

// A number is best a little before the middle of its leg, which shows the way that the chain goes.
fn Leg.ideal(self) -> Along {
  if @is_link { 0.38 } else { 0.62 }
}

// At this distance from the other legs, it's plain which one a number is on.
const ample_room = 40.0

pub fn number_places(layout: Layout, legs: [Leg], bows: [Bow]) -> List<Point> {
  fits = legs.map(leg => leg.fit)
  lines = fits.map(fit => layout.fit(fit))
  starts = legs.map(leg => layout.fit(leg.fit).at(leg.start()))
  slide(lines, number_size, choices, starts: starts, merit: (at, along) => {
    place = lines[at].at(along)
    room = room_beside(layout, fits[at], fits, ample_room, other => other.sideways_to(along, place))
    spares_bows = bows.all(bow => are_clear(place, number_size, bow.place, bow_size))
    (room, spares_bows, -(along - legs[at].ideal()).abs())
  })
}
