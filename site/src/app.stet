import ./fitting
import ./panel/classroom { Classroom }
import ./panel/status { Status }
import ./panel/tailors { RivalPicker, Tailors }
import ./panel/tools { Tools }
import ./scene/board { Board }
import ./scene/picture { Picture }
import ./words

live shown = match fitting.lesson_index {
  some(index) => Picture.of_lesson(fitting.lesson_pages[index].revealed)
  none => Picture {
    game: fitting.game,
    remark: words.remark(fitting.game),
    worn: fitting.game.worn(),
    offered: fitting.choices,
    altering: fitting.altering,
    takes_choices: fitting.is_players_turn,
  }
}

view Page() {
  <div class="shop light" on.keydown.escape={fitting.begin_afresh()}>
    <header class="masthead">
      <h1>"A Cardigan for Eight"</h1>
    </header>
    <main>
      <div class="stage"><Board picture={@shown} on.choose={fitting.choose(value)}/></div>
      <div class="counter">
        <section class="prompt"><Status/><Tools/></section>
        if fitting.lesson_index is some(index) {
          <Classroom pages={fitting.lesson_pages} index={index}/>
        } else {
          <Tailors/>
        }
        <RivalPicker/>
      </div>
    </main>
  </div>
}
