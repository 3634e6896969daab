// All that the board has to show.
import ../lesson/pages { LessonPage }
import ../lesson/sentences
import ../mode { Mode }
import ../rules/crowds { Crowd }
import ../rules/fits { Fit, Spot }
import ../rules/game { Game }
import ../rules/pairing { partner }
import ../rules/revealing { Revealed }
import ../words
import ./bows { Bow, tie_bows }
import ./layout { Layout }
import ./slip { SlipMark }

// `worn` has the sleeves that the octopus has on.
pub data Picture { game: Game, remark: Text, worn: List<Fit>, overlay: Overlay }

// What's laid over the fits and the yarn.
pub type Overlay = play(Play) | lesson(Teaching)

pub data Play { mode: Mode, pinned: List<Fit>, is_celebrating: Bool }
pub data Teaching { revealed: Revealed, crowd: Crowd, slip_marks: List<SlipMark> }

pub fn Picture.of_play(game: Game, play: Play) -> Picture {
  Picture { game, remark: words.remark(game), worn: game.worn(), overlay: :play(play) }
}

// In the lesson, the octopus tries on the whole pairing.
pub fn Picture.of_lesson(page: LessonPage) -> Picture {
  revealed = page.revealed
  game = revealed.game
  teaching = Teaching { revealed, crowd: page.crowd(), slip_marks: marks_for(page) }
  Picture { game, remark: sentences.remark(game), worn: revealed.gold, overlay: :lesson(teaching) }
}

// At a slip, the move that was made, and then each part of the turn that would have kept the win.
fn marks_for(page: LessonPage) -> List<SlipMark> {
  (some(made), some(turn)) = (page.made, page.remedy) else return []
  var marks: List<SlipMark> = [SlipMark { kind: :mistake, move: made }]
  if turn.alteration is some(fit) { marks.push(SlipMark { kind: :remedy, move: :alter(fit) }) }
  marks.push(SlipMark { kind: :remedy, move: :step(turn.to) })
  marks
}

// In play every ribbon has a bow, and in the lesson just the gold ones that were pinned.
pub fn Picture.bows(self, layout: Layout) -> List<Bow> {
  match @overlay {
    :play(play) => tie_bows(layout, play.pinned, play.pinned)
    :lesson(teaching) => tie_bows(layout, teaching.revealed.pinned_gold(), teaching.revealed.gold)
  }
}

// How the button over an arm or a sleeve looks, and what it tells a screen reader.
pub data PegLook {
  description: Text,
  takes_choices: Bool = false,
  is_offered: Bool = false,
  // This is none unless a choice would pick it as the end of a fit.
  is_picked: Bool? = none,
  is_paired: Bool = false,
  is_left_over: Bool = false,
}

pub fn Picture.look_of(self, spot: Spot) -> PegLook {
  match @overlay {
    :play(play) => PegLook {
      description: words.description(@game, play.pinned, spot),
      takes_choices: play.mode.takes_choices(),
      is_offered: play.mode.offers(@game, spot),
      is_picked: play.mode.draft()?.has(spot),
    }
    :lesson(teaching) => PegLook {
      description: sentences.description(teaching.revealed, spot),
      is_paired: partner(teaching.revealed.gold, spot) is not none,
      is_left_over: teaching.revealed.left_over().has(spot),
    }
  }
}
