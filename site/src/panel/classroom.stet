// The words of the lesson, and the beads that turn its pages.
import browser
import icons { Icon }
import ../fitting
import ../focus
import ../lesson { LessonPage, credit, measure, moral }
import ../player
import ../rules/fits { Side }
import ../scene/slip { InlineBadge }
import ../scene/verdicts { CrowdKey }
import ../words

pub view Classroom(pages: [LessonPage], index: Int) {
  // How far down the document the screen reached when the page was last turned.
  var screen_bottom = 0.0

  fn open_page(at: Int) {
    @screen_bottom = window.scroll_y + F64(Window.size().1)
    player.open_lesson_at(at)
  }

  // An arrow is disabled once it has led to its end of the lesson.
  fn turn_to(at: Int) {
    open_page(at)
    if at == 0 or at == pages.size - 1 { focus.hand_on() }
  }

  <section
    id="lesson"
    class="lesson"
    aria-labelledby="lesson-title"
    tabindex="-1"
    autofocus
    on.keydown.left={turn_to(index - 1)}
    on.keydown.right={turn_to(index + 1)}
  >
    <header id="lesson-arrows">
      <h2 id="lesson-title">"The hidden pairing"</h2>
      <button class="icon" aria-label="Earlier" disabled={index == 0} on.click={turn_to(index - 1)}>
        <Icon name={icons.arrow_left}/>
      </button>
      <button
        class="icon primary"
        aria-label="Later"
        disabled={index == pages.size - 1}
        on.click={turn_to(index + 1)}
      >
        <Icon name={icons.arrow_right}/>
      </button>
    </header>
    <Beads pages={pages} index={index} on.choose={open_page(value)}/>
    <Commentary current={pages[index]}/>
    if pages[index].made is not none and fitting.is_person(pages[index].revealed.game.mover()) {
      <div class="tools">
        <button
          on.click={
            fitting.go_back_to(index)
            focus.hand_on()
          }
        >
          <Icon name={icons.undo_2}/>"Play on from here"
        </button>
      </div>
    }
    // A page with fewer words would otherwise shorten the document, and pull the screen back.
    <div class="prop" style.height="{@screen_bottom}px"></div>
  </section>
}

view Beads(pages: [LessonPage], index: Int, on.choose: Int) {
  <div class="beads">
    for at, one in pages key at {
      slip = if one.remedy is none { "" } else { " A win slipped here." }
      <button
        class="plain bead {one.favorite.name}"
        aria-label="Position {at + 1}"
        aria-description="The {one.favorite.name} could force a win.{slip}"
        aria-current={if at == index { "step" }}
        on.click={on.choose(at)}
      >
        <Shape side={one.favorite}/>
        if one.remedy is not none { <span>"!"</span> }
      </button>
    }
  </div>
  <small class="key">
    "Who could force a win: "
    <b class="arms"><Shape side={:arms}/>"arms"</b>
    " or "
    <b class="sleeves"><Shape side={:sleeves}/>"sleeves"</b>
  </small>
}

// The arms' beads are round and the sleeves' are diamonds, so that neither relies on its color.
view Shape(side: Side) {
  <svg class="shape" viewBox="-12 -12 24 24" aria-hidden="true">
    <path
      d={
        if side == :arms {
          "M-10 0a10 10 0 0 0 20 0a10 10 0 0 0-20 0"
        } else {
          "M0-11.5L11.5 0L0 11.5L-11.5 0Z"
        }
      }
    />
  </svg>
}

view Commentary(current: LessonPage) {
  game = current.revealed.game
  crowd = current.crowd()

  <div aria-live="polite">
    <p>"{measure(current.revealed)} {moral(current.revealed)}"</p>
    <p class="reason"><CrowdKey crowd={crowd}/>{words.reason_for_size(game, crowd)}</p>
    if not current.revealed.pinned.is_empty() { <p class="credit">{credit(current.revealed)}</p> }
    if current.is_upset() {
      <p>
        "Even so, the {current.favorite.name} can force a win, since they still have an alteration."
        if current.upsetting_turn() is some(turn) { " One way is to {words.advice(game, turn)}." }
      </p>
    }
    <p class="deed" class.slip={current.remedy is not none}>
      if current.remedy is not none { <InlineBadge kind={:mistake}/> }
      <strong>"{fitting.tailor_name(game.mover())} {words.move_made(game, current.made)}."</strong>
      if current.remedy is some(turn) {
        " That let the win slip. "
        <span class="remedy">
          <InlineBadge kind={:remedy}/>"The way to keep it was to {words.advice(game, turn)}."
        </span>
      }
    </p>
  </div>
}
