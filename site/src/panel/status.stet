// Says whose turn it is, and what they have to do.
import ../fitting
import ../words

pub view Status() {
  <section class="prompt" role="status">
    <h2>"Your turn"</h2>
    if fitting.refusal is some(refusal) {
      <p class="danger">{refusal}</p>
    } else {
      <p>{words.instruction(fitting.game)}</p>
    }
  </section>
}
