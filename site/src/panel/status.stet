// Says whose turn it is, and what they have to do.
import ../fitting
import ../hints { Hint }
import ../scene/findings { CrowdKey }
import ../words

pub view Status() {
  <div role="status">
    <h2>{headline()}</h2>
    <p class.danger={fitting.refusal is not none}>{fitting.refusal else detail()}</p>
    if fitting.finding is some(finding) {
      <p class="verdict">
        if finding is :largest(crowd) { <CrowdKey crowd={crowd}/> }
        {words.verdict(finding)}
      </p>
    }
    if fitting.is_stand_in {
      <p class="lost">"Your last match couldn't be brought back, so this is a fresh one."</p>
    }
  </div>
}

fn headline() -> Text {
  if fitting.pinning is not none { return "Pinning ribbons" }
  if fitting.earns_button { return "You win {fitting.rival.title}'s button!" }
  side = fitting.winner else fitting.game.mover()
  name = fitting.tailor_name(side)
  is_you = side == fitting.own_side and fitting.rival != :friend
  if fitting.winner is not none {
    return if is_you { "You win!" } else { "{name} wins" }
  }

  what = if fitting.altering is none { "turn" } else { "alteration" }
  if is_you { "Your {what}" } else { "{name}'s {what}" }
}

fn detail() -> Text {
  game = fitting.game
  if fitting.winner is not none { return words.ending(game) }
  if fitting.pinning is some(so_far) { return words.pinning_instruction(game, so_far) }
  if fitting.hint is some(hint) and can_follow(hint) { return words.hint(game, hint) }
  if fitting.altering is some(so_far) { return words.altering_instruction(game, so_far) }
  if fitting.is_players_turn { return words.instruction(game) }
  if game.alterations.last() is some(made) and fitting.history.last()?.yarn == game.yarn {
    return "{fitting.rival.title} {words.deed(made)}!"
  }

  "{fitting.rival.title} is choosing {words.one_of(game.mover())}…"
}

// A hint stays while its own alteration is picked, until there's a question to answer. It makes way
// for any other, except the one that a stuck tailor can't put down.
fn can_follow(hint: Hint) -> Bool {
  so_far = fitting.altering else return true
  if so_far.fit() is not none { return false }
  if hint is :play(turn) and turn.alteration is some(fit) { return so_far.leads_to(fit) }
  fitting.is_stuck
}
