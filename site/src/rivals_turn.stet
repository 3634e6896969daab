// Has the rival move whenever it's their turn.
import ./fitting
import ./matches { seed_count }

// Long enough to watch the last strand being drawn.
const thinking_time = 1s

// An alteration is shown by itself for a moment. That restarts this task, which then steps.
task take_rivals_turn {
  run while fitting.winner is none and not fitting.is_players_turn
  restart on fitting.game

  await sleep(thinking_time)
  next = fitting.rival.move(fitting.game, Random.below(seed_count))
  fitting.advance(next else panic("it's a rival's turn"))
}
