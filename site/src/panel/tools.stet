// The buttons for what can be done next.
import icons { Icon }
import ../fitting
import ../focus
import ../mode { Mode }
import ../player
import ../starting
import ./pinning { RibbonRow, WhilePinning }

pub view Tools() {
  // With a tabindex, this takes the focus from any of its buttons that's removed.
  <div id="tools" class="tools" role="group" aria-label="The match's controls" tabindex="-1">
    match player.mode {
      :waiting_for_rival | :stepping | :altering(_) => <DuringMatch/>
      :pinning(_, _) => <WhilePinning/>
      :finished | :in_lesson(_) => <AfterMatch/>
    }
    if has_ribbon_row(player.mode) { <RibbonRow/> }
  </div>
}

table has_ribbon_row(mode: Mode) -> Bool {
  :finished     => not fitting.pinned.is_empty()
  :in_lesson(_) => false
  else          => true
}

view AfterMatch() {
  if player.mode is :finished {
    <button class="primary whole" on.click={reveal_pairing()}>
      <Icon name={icons.sparkles}/>"Reveal the hidden pairing"
    </button>
  }
  <button on.click={starting.rematch()}><Icon name={icons.rotate_ccw}/>"Rematch"</button>
  <button
    on.click={
      if fitting.pattern?.next() is some(next) { starting.try_on(next) } else { starting.rummage() }
    }
  >
    <Icon name={icons.shirt}/>"Next cardigan"
  </button>
}

// The style sheet leaves room for the board and the arrows, unless the window is very short.
fn reveal_pairing() {
  player.open_lesson_at(0)
  Window.scroll("html", 0, 0)
  Window.scroll_into_view("lesson-arrows")
}

view DuringMatch() {
  if player.mode is not :altering(_) {
    <button disabled={not player.may_alter} on.click={player.start_altering()}>
      <Icon name={icons.scissors}/>"Alter a fit"
    </button>
  } else if not player.is_stuck or player.mode.proposal() is not none {
    <button on.click={player.back_to_play()}>"Cancel"</button>
  }
  if player.mode.proposal() is some(fit) {
    <button class="primary" on.click={player.finish_altering()}>
      if fitting.game.change_for(fit) == :sew { "Sew it" } else { "Snip it" }
    </button>
  } else {
    <button disabled={not fitting.is_players_turn} on.click={player.ask_for_hint()}>
      <Icon name={icons.lightbulb}/>"Hint"
    </button>
    <button disabled={fitting.last_choice is none} on.click={unpick()}>
      <Icon name={icons.undo_2}/>"Unpick"
    </button>
  }
}

fn unpick() {
  if fitting.last_choice is some(index) { fitting.go_back_to(index) }
  if fitting.last_choice is none { focus.hand_on() }
}
