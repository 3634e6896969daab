// The marks that show where a win slipped. A mistake is a zigzag with a cross, and its remedy, the
// turn that would have kept the win, is a pair of rails with a tick. Both leave room for a ribbon
// on their fit.
import ../rules/fits { Fit, Spot }
import ../rules/game { Game }
import ../rules/moves { Move }
import ./curves { Along, Curve, point }
import ./layout { Layout }

// An alteration's label is this far along its fit, so that two labels never meet.
pub table MarkKind | label_along: Along {
  mistake          | 0.36
  remedy           | 0.64
}

pub data SlipMark { kind: MarkKind, move: Move }

pub view SlipMarks(layout: Layout, game: Game, marks: [SlipMark]) {
  <g class="marks">
    for at, mark in marks key at {
      if fit_of(game, mark.move) is some(fit) {
        <path class="trace {mark.kind.name}" d={trace_of(layout.fit(fit), mark.kind)}/>
      }
    }
    for at, mark in marks key at {
      match mark.move {
        :step(to) => {
          is_shared = marks.count(other => other.move == mark.move) > 1
          <Flag layout={layout} spot={to} kind={mark.kind} is_shared={is_shared}/>
        }
        :alter(fit) => <Label
          layout={layout}
          fit={fit}
          kind={mark.kind}
          word={game.change_for(fit).name}
        />
      }
    }
  </g>
}

// The first step of a match follows no fit.
fn fit_of(game: Game, move: Move) -> Fit? {
  match move {
    :step(to) => Fit.between(try game.yarn.last(), to)
    :alter(fit) => fit
  }
}

const trace_points = 30

fn trace_of(line: Curve, kind: MarkKind) -> Text {
  match kind {
    :mistake => weave(line, 7.0, -7.0)
    :remedy => "{weave(line, 10.0, 10.0)} {weave(line, -10.0, -10.0)}"
  }
}

// A path along the line, whose points are each of these distances from it by turns.
fn weave(line: Curve, even: F64, odd: F64) -> Text {
  points = List.filled_by(trace_points + 1, at => {
    line.beside(F64(at) / F64(trace_points), if at % 2 == 0 { even } else { odd }).text()
  })

  "M {points.join(" L ")}"
}

// Stands in the water beside the spot that a step goes to. Two that share a spot move apart.
view Flag(layout: Layout, spot: Spot, kind: MarkKind, is_shared: Bool) {
  place = layout.place(spot)
  aside = if not is_shared { 0.0 } else if kind == :mistake { -15.0 } else { 15.0 }
  down = if spot is :arm(_) { 34.0 } else { -20.0 }

  <g
    class="flag {kind.name}"
    transform="translate({point(place.x + aside, place.y + down).text()})"
  >
    <Badge kind={kind}/>
  </g>
}

const label_reach = 46.0

view Label(layout: Layout, fit: Fit, kind: MarkKind, word: Str) {
  place = layout.fit(fit).at(kind.label_along)
  x = place.x.clamp(label_reach, layout.width() - label_reach)

  <g class="label {kind.name}" transform="translate({point(x, place.y).text()})">
    <rect class="plate" x="-30" y="-15" width="74" height="30" rx="8"/>
    <g transform="translate(-30 0)"><Badge kind={kind}/></g>
    <text x="14" y="7">{word}</text>
  </g>
}

view Badge(kind: MarkKind) {
  <g class="emblem {kind.name}">
    if kind == :mistake {
      <rect x="-14" y="-14" width="28" height="28" rx="3"/>
      <path d="M-7-7L7 7M7-7L-7 7"/>
    } else {
      <circle r="15"/>
      <path d="M-7 1L-2 7L8-6"/>
    }
  </g>
}

// The same badge, for a sentence to point to the board with.
pub view InlineBadge(kind: MarkKind) {
  <svg class="inline" viewBox="-17 -17 34 34" aria-hidden="true"><Badge kind={kind}/></svg>
}
