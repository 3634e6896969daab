// The bows that mark the ribbons that the player pinned.
import ../rules/fits { Fit }
import ./curves { Along, Point }
import ./layout { Layout }
import ./sliding { Footprint, room_beside, slide }
import ./slip { MarkKind }

// This includes the outline.
pub const bow_size = Footprint { width: 46.0, height: 26.5 }

// Where a bow can be tied, in order of preference. Every fit is at the same height at each of these
// eight, and they're a bow's height apart. So however the ribbons cross, the other seven bows leave
// one free.
const choices: List<Along> = [0.284, 0.716, 0.542, 0.458, 0.181, 0.819, 0.374, 0.626]

// Each of a slip's labels is large enough to cover a bow at the choice that's nearest to it.
const last_resorts: List<Along> =
  MarkKind.all.filter_map(kind => choices.min_by(along => (along - kind.label_along).abs()))

pub data Bow { ribbon: Fit, place: Point }

// Ties a bow on each of `bowed`, which are some or all of the ribbons that are drawn.
pub fn tie_bows(layout: Layout, bowed: [Fit], drawn: [Fit]) -> List<Bow> {
  lines = bowed.map(ribbon => layout.fit(ribbon))
  places = slide(lines, bow_size, choices, (at, along) => {
    x = lines[at].at(along).x
    room = room_beside(layout, bowed[at], drawn, bow_size.width, other => other.at(along).x - x)
    (not last_resorts.has(along), room)
  })

  List.filled_by(bowed.size, at => Bow { ribbon: bowed[at], place: places[at] })
}

pub view Bows(bows: [Bow]) {
  <g class="bows">
    for bow in bows key (bow.ribbon.arm, bow.ribbon.sleeve) {
      <g transform="translate({bow.place.text()})">
        <path d="M0 0L-19-12Q-24 0-19 12ZM0 0L19-12Q24 0 19 12Z"/>
        <circle r="5"/>
      </g>
    }
  </g>
}
