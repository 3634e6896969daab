// The buttons for a match that's under way.
import icons { Icon }
import ../fitting

pub view Tools() {
  <div class="tools" tabindex="-1">
    if fitting.altering is some(so_far) {
      <button disabled={fitting.is_stuck} on.click={fitting.begin_afresh()}>"Cancel"</button>
      if so_far.fit() is some(fit) {
        <button class="primary" on.click={fitting.finish_altering()}>
          if fitting.game.change_for(fit) == :sew { "Sew it" } else { "Snip it" }
        </button>
      }
    } else {
      <button disabled={not fitting.may_alter} on.click={fitting.start_altering()}>
        <Icon name={icons.scissors}/>"Alter a fit"
      </button>
    }
  </div>
}
