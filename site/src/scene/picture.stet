// All that the board has to show.
import ../draft { Draft }
import ../lesson { LessonPage }
import ../rules/checking { Finding }
import ../rules/fits { Fit, Spot }
import ../rules/game { Game }
import ../rules/revealing { Revealed }
import ./slip { SlipMark }

pub data Picture {
  game: Game,
  remark: Text,
  // The sleeves that the octopus has on.
  worn: List<Fit>,
  // The spots that it would make sense to choose now.
  offered: List<Spot> = [],
  picked: Draft? = none,
  proposal: Fit? = none,
  // The player's own ribbons.
  pinned: List<Fit> = [],
  finding: Finding? = none,
  takes_choices: Bool = false,
  is_celebrating: Bool = false,
  revealed: Revealed? = none,
  marks: List<SlipMark> = [],
}

// In the lesson, the octopus tries on the whole pairing.
pub fn Picture.of_lesson(current: LessonPage) -> Picture {
  revealed = current.revealed
  game = revealed.game
  remark = if game.yarn.is_empty() {
    "So that's how it goes on!"
  } else {
    "Follow the gold, I suppose."
  }

  Picture {
    game,
    remark,
    worn: revealed.pairs,
    finding: :largest(current.crowd()),
    revealed,
    marks: marks_for(current),
  }
}

// At a slip, the move that was made, and then each part of the turn that would have kept the win.
fn marks_for(current: LessonPage) -> List<SlipMark> {
  (some(made), some(turn)) = (current.made, current.better) else return []
  var marks: List<SlipMark> = [SlipMark { verdict: :mistake, move: made }]
  if turn.alteration is some(fit) { marks.push(SlipMark { verdict: :better, move: :alter(fit) }) }
  marks.push(SlipMark { verdict: :better, move: :step(turn.to) })
  marks
}
