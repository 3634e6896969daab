// Says whose turn it is, and what they have to do.
import ../fitting
import ../words

pub view Status() {
  <div role="status">
    <h2>
      if fitting.altering is none { "Your turn" } else { "Your alteration" }
    </h2>
    if fitting.refusal is some(refusal) {
      <p class="danger">{refusal}</p>
    } else if fitting.altering is some(so_far) {
      <p>{words.altering_instruction(fitting.game, so_far)}</p>
    } else {
      <p>{words.instruction(fitting.game)}</p>
    }
  </div>
}
