import ./fitting
import ./panel/status { Status }
import ./scene/board { Board }
import ./scene/picture { Picture }
import ./words

live shown = Picture {
  game: fitting.game,
  remark: words.remark(fitting.game),
  worn: fitting.game.worn(),
  offered: fitting.game.steps(),
  takes_choices: fitting.winner is none,
}

view Page() {
  <div class="shop light">
    <header class="masthead">
      <h1>"A Cardigan for Eight"</h1>
    </header>
    <main>
      <div class="stage"><Board picture={@shown} on.choose={fitting.choose(value)}/></div>
      <div class="counter">
        <Status/>
      </div>
    </main>
  </div>
}
