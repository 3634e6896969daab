// Who is playing which side, and who else could.
import ../fitting
import ../rivals { Rival }
import ../rules/fits { Side }
import ../starting
import ../words
import ./portraits { Portrait }

pub view Tailors() {
  <section aria-label="The tailors">
    <ul>
      for side in Side.all { <Tailor side={side}/> }
    </ul>
  </section>
}

view Tailor(side: Side) {
  <li
    class="tailor"
    aria-current={if fitting.winner is none and fitting.game.mover() == side { "true" }}
  >
    <Portrait of={if side == fitting.own_side { :friend } else { fitting.rival }}/>
    <div>
      <strong>{fitting.tailor_name(side)}</strong>
      <small>
        if fitting.game.alterations.first_where(made => made.side == side) is some(made) {
          {words.deed(made)}
        } else {
          "one alteration left"
        }
      </small>
    </div>
    <span class="picks {side.name}">{side.name}</span>
  </li>
}

pub view RivalPicker() {
  <section>
    <h3 id="rivals">"Start a match against"</h3>
    <div class="rivals" role="group" aria-labelledby="rivals">
      for rival in Rival.all {
        <button
          class="plain"
          aria-label={rival.title}
          aria-description={rival.rank}
          aria-pressed={rival == fitting.rival}
          on.click={starting.challenge(rival)}
        >
          <Portrait of={rival}/>
          <strong>{rival.title}</strong>
          <small>{rival.rank}</small>
        </button>
      }
    </div>
    <small class="habit">{fitting.rival.habit}</small>
  </section>
}
