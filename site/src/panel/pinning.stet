// The controls for pinning ribbons.
import icons { Icon }
import ../fitting
import ../focus
import ../player
import ../words

// How many ribbons are pinned, and the way into pinning and out of it.
pub view RibbonRow() {
  <div class="ribbon-row">
    <span class="count" aria-live="polite" aria-atomic="true">
      "{fitting.pinned.size.with_noun("ribbon", "ribbons")} pinned"
      if not fitting.pinned.is_empty() {
        <span class="sr-only">"({words.ribbon_ends(fitting.pinned)})"</span>
      }
    </span>
    if player.mode is :pinning(_, _) {
      <button on.click={player.back_to_play()}>"Done"</button>
    } else if player.mode is not :finished {
      <button disabled={not fitting.is_players_turn} on.click={player.start_pinning()}>
        <Icon name={icons.pin}/>"Pin ribbons"
      </button>
    }
  </div>
}

pub view WhilePinning() {
  <button
    disabled={fitting.pinned.is_empty()}
    on.click={
      player.unpin_all()
      focus.hand_on()
    }
  >
    <Icon name={icons.pin_off}/>"Clear"
  </button>
  <button aria-describedby="cost-of-checking" on.click={player.check_ribbons()}>
    <Icon name={icons.search_check}/>"Check"
  </button>
  if player.mode.verdict() is some(:chain(_)) {
    <button class="primary" on.click={player.swap_along_chain()}>"Swap along it"</button>
  }
  <small id="cost-of-checking">"Check counts as help: a win then earns no button."</small>
}
