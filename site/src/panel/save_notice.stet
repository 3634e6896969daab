// Tells the player that the browser has refused a save.
import ../focus
import ../kept
import ../tin

// Once it's dismissed, it stays away until there's a change in what can't be saved.
pub view SaveNotice() {
  if kept.has_failed or tin.has_failed { <Notice key="{kept.has_failed} {tin.has_failed}"/> }
}

view Notice() {
  var is_dismissed = false

  if not @is_dismissed {
    <div class="notice" role="alert">
      <span>"Your changes couldn't be saved on this device."</span>
      <button
        on.click={
          @is_dismissed = true
          focus.hand_on()
        }
      >
        "Dismiss"
      </button>
    </div>
  }
}
