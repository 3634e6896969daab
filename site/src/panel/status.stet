// Says whose turn it is, and what they have to do.
import ../draft { Draft }
import ../fitting
import ../hints { Hint }
import ../player
import ../rules/fits { Side }
import ../scene/verdicts { CrowdKey }
import ../tin { button_for }
import ../words

pub view Status() {
  <div role="status">
    <h2>{headline()}</h2>
    <p class.danger={player.refusal is not none}>{player.refusal else detail()}</p>
    if player.mode.verdict() is some(verdict) {
      <p class="verdict">
        if verdict is :largest(crowd) { <CrowdKey crowd={crowd}/> }
        {words.verdict(verdict)}
      </p>
    }
    if fitting.is_stand_in {
      <p class="lost">"Your last match couldn't be brought back, so this is a fresh one."</p>
    }
  </div>
}

fn headline() -> Text {
  match player.mode {
    :waiting_for_rival | :stepping => "{whose(fitting.game.mover())} turn"
    :altering(_) => "{whose(fitting.game.mover())} alteration"
    :pinning(_, _) => "Pinning ribbons"
    :finished | :in_lesson(_) => outcome()
  }
}

fn is_you(side: Side) -> Bool { side == fitting.own_side and fitting.rival != :friend }

fn whose(side: Side) -> Text {
  if is_you(side) { "Your" } else { "{fitting.tailor_name(side)}'s" }
}

fn outcome() -> Text {
  if button_for(fitting.current) is some(won) { return "You win {won.rival.title}'s button!" }
  side = fitting.winner else panic("a finished match has a winner")
  if is_you(side) { "You win!" } else { "{fitting.tailor_name(side)} wins" }
}

fn detail() -> Text {
  game = fitting.game
  match (player.mode, player.hint) {
    (:waiting_for_rival, _) => rivals_news()
    (:stepping, some(hint)) => words.hint(game, hint)
    (:stepping, none) => words.instruction(game)
    (:altering(so_far), some(hint)) if can_follow(hint, so_far) => words.hint(game, hint)
    (:altering(so_far), _) => words.altering_instruction(game, so_far)
    (:pinning(so_far, _), _) => words.pinning_instruction(game, so_far)
    (:finished | :in_lesson(_), _) => words.ending(game)
  }
}

fn rivals_news() -> Text {
  game = fitting.game
  if game.alterations.last() is some(made) and fitting.history.last()?.yarn == game.yarn {
    return "{fitting.rival.title} {words.deed(made)}!"
  }

  "{fitting.rival.title} is choosing {words.one_of(game.mover())}…"
}

// A hint stays while its own alteration is picked, until there's a question to answer. It makes way
// for any other, except the one that a stuck tailor can't put down.
fn can_follow(hint: Hint, so_far: Draft) -> Bool {
  if so_far.fit() is not none { return false }
  if hint is :play(turn) and turn.alteration is some(fit) { return so_far.leads_to(fit) }
  player.is_stuck
}
