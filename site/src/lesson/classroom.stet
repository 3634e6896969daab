// The lesson's card, with the arrows and beads that turn its pages.
import browser
import icons { Icon }
import ../fitting
import ../focus
import ../player
import ../rules/fits { Side }
import ../scene/slip { InlineBadge }
import ../scene/verdicts { CrowdKey }
import ./pages { LessonPage }
import ./sentences

pub view Classroom(pages: [LessonPage], index: Int) {
  // How far down the document the screen reached when the page was last turned.
  var screen_bottom = 0.0

  fn open_page(at: Int) {
    @screen_bottom = window.scroll_y + F64(Window.size().1)
    player.open_lesson_at(at)
  }

  // An arrow is disabled once it has led to its end of the lesson.
  fn turn_to(at: Int) {
    open_page(at)
    if at == 0 or at == pages.size - 1 { focus.hand_on() }
  }

  <section
    id="lesson"
    class="lesson"
    aria-labelledby="lesson-title"
    tabindex="-1"
    autofocus
    on.keydown.left={turn_to(index - 1)}
    on.keydown.right={turn_to(index + 1)}
  >
    <header id="lesson-arrows">
      <h2 id="lesson-title">"The hidden pairing"</h2>
      <button class="icon" aria-label="Earlier" disabled={index == 0} on.click={turn_to(index - 1)}>
        <Icon name={icons.arrow_left}/>
      </button>
      <button
        class="icon primary"
        aria-label="Later"
        disabled={index == pages.size - 1}
        on.click={turn_to(index + 1)}
      >
        <Icon name={icons.arrow_right}/>
      </button>
    </header>
    <Beads pages={pages} index={index} on.choose={open_page(value)}/>
    <Commentary page={pages[index]}/>
    if pages[index].made is not none and fitting.is_person(pages[index].revealed.game.mover()) {
      <div class="tools">
        <button
          on.click={
            fitting.go_back_to(index)
            focus.hand_on()
          }
        >
          <Icon name={icons.undo_2}/>"Play on from here"
        </button>
      </div>
    }
    // A page with fewer words would otherwise shorten the document, and pull the screen back.
    <div class="prop" style.height="{@screen_bottom}px"></div>
  </section>
}

view Beads(pages: [LessonPage], index: Int, on.choose: Int) {
  <div class="beads">
    for at, page in pages key at {
      <button
        class="plain bead {page.favorite.name}"
        aria-label="Position {at + 1}"
        aria-description={sentences.bead(page)}
        aria-current={if at == index { "step" }}
        on.click={on.choose(at)}
      >
        <Shape side={page.favorite}/>
        if page.remedy is not none { <span>"!"</span> }
      </button>
    }
  </div>
  <small class="key">
    "Who could force a win: "
    <b class="arms"><Shape side={:arms}/>"arms"</b>
    " or "
    <b class="sleeves"><Shape side={:sleeves}/>"sleeves"</b>
  </small>
}

// The arms' beads are round and the sleeves' are diamonds, so that neither relies on its color.
view Shape(side: Side) {
  <svg class="shape" viewBox="-12 -12 24 24" aria-hidden="true">
    <path
      d={
        if side == :arms {
          "M-10 0a10 10 0 0 0 20 0a10 10 0 0 0-20 0"
        } else {
          "M0-11.5L11.5 0L0 11.5L-11.5 0Z"
        }
      }
    />
  </svg>
}

view Commentary(page: LessonPage) {
  revealed = page.revealed
  game = revealed.game
  crowd = page.crowd()

  <div aria-live="polite">
    <p>"{sentences.measure(revealed)} {sentences.moral(revealed)}"</p>
    <p class="reason"><CrowdKey crowd={crowd}/>{sentences.reason_for_size(game, crowd)}</p>
    if not revealed.pinned.is_empty() { <p class="credit">{sentences.credit(revealed)}</p> }
    if page.is_upset() { <p>{sentences.upset(page)}</p> }
    <p class="deed" class.slip={page.remedy is not none}>
      if page.remedy is not none { <InlineBadge kind={:mistake}/> }
      <strong>{sentences.move_made(page, fitting.tailor_name(game.mover()))}</strong>
      if page.remedy is some(turn) {
        " {sentences.slip} "
        <span class="remedy"><InlineBadge kind={:remedy}/>{sentences.remedy(game, turn)}</span>
      }
    </p>
  </div>
}
