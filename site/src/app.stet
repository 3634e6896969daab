import icons { Icon }
import widgets/dialog
import ./fitting
import ./kept
import ./lesson/classroom { Classroom }
import ./matches { Match }
import ./panel/book { PatternBook }
import ./panel/how_to_play { HowToPlay }
import ./panel/save_notice { SaveNotice }
import ./panel/status { Status }
import ./panel/tailors { RivalPicker, Tailors }
import ./panel/tools { Tools }
import ./player
import ./rivals { Rival }
import ./rivals_turn  // Importing it starts its task.
import ./rules/foresight { favorite, winning_turn }
import ./rules/game { Game }
import ./scene/board { Board }
import ./scene/picture { Picture, Play }
import ./scene/seabed { Seabed }

// A step or an alteration is only ever made by a person's choice or by `Rival.move`, apart from
// those that foresight tries on copies of its own, and those of a kept match that's played again.
// Which rival is asked is only tested.
claim never uses Game.step except [player.choose, Rival.move, favorite, winning_turn, Match.replay]

claim never uses Game.alter except [
  player.finish_altering,
  Rival.move,
  favorite,
  winning_turn,
  Match.replay,
]

// A match that's under way is only given up when the player says so. Apart from the one that the
// page opens with, there's no other way to a new match.
claim before fitting.begin(_, _) {
  fitting.is_under_way returned false or dialog.confirm returned true
}

claim never uses Match.new except [fitting.begin, kept.fresh]

live shown = match player.mode {
  :in_lesson(index) => Picture.of_lesson(player.lesson_pages[index])
  else => Picture.of_play(fitting.game, Play {
    mode: player.mode,
    pinned: fitting.pinned,
    is_celebrating: fitting.winner is some(side) and fitting.is_person(side),
  })
}

view Page() {
  var is_book_open = false

  <div class="shop light" on.keydown.escape={player.back_to_play()}>
    <Seabed/>
    <header class="masthead">
      <h1>"A Cardigan for Eight"</h1>
      <p>{fitting.pattern?.title else "From the rag bag"}</p>
      <button on.click={@is_book_open = true}><Icon name={icons.book_open}/>"Patterns"</button>
    </header>
    if @is_book_open { <PatternBook on.close={@is_book_open = false}/> }
    <dialog.ConfirmDialog/>
    <main>
      <div class="stage"><Board picture={@shown} on.choose={player.choose(value)}/></div>
      <div class="counter">
        <section class="prompt"><Status/><Tools/></section>
        if player.mode is :in_lesson(index) {
          <Classroom pages={player.lesson_pages} index={index}/>
        } else {
          <Tailors/>
          <HowToPlay/>
        }
        <RivalPicker/>
      </div>
    </main>
    <SaveNotice/>
  </div>
}
