// The pattern book, where a cardigan is chosen and the player's buttons are on show.
import icons { Icon }
import widgets/dialog
import ../fitting
import ../focus
import ../knits { knit_of }
import ../rivals { Rival }
import ../rules/fits { arm_count }
import ../rules/game { Cardigan }
import ../rules/patterns { Pattern }
import ../starting
import ../tin { Matchup }

const beatable = Rival.all.filter(rival => rival.skill is not none)

pub view PatternBook(on.close) {
  fn put_away() {
    on.close()
    focus.hand_on()
  }

  <dialog.Dialog class="book" aria-labelledby="book-title" on.close={on.close()}>
    <header>
      <h2 id="book-title">"The pattern book"</h2>
      <button class="icon" aria-label="Close" on.click={put_away()}><Icon name={icons.x}/></button>
    </header>
    <p>
      "You can win on every cardigan, even against Sepia. "
      "Beat a tailor on one of these eight, without a hint, a Check or going back, to earn a button. "
      <strong class="tally">
        "You have {tin.buttons.size} of {Pattern.all.size * beatable.size}."
      </strong>
    </p>
    <div class="patterns">
      for pattern in Pattern.all {
        <Entry
          pattern={pattern}
          on.click={
            starting.try_on(pattern)
            put_away()
          }
        />
      }
    </div>
    <button
      class="rag-bag"
      on.click={
        starting.rummage()
        put_away()
      }
    >
      <Icon name={icons.shuffle}/>"A random one from the rag bag"
    </button>
  </dialog.Dialog>
}

view Entry(pattern: Pattern, ...button) {
  beaten = beatable.filter(rival => tin.buttons.has(Matchup { pattern, rival }))
  earned = if beaten.is_empty() { "none" } else { beaten.map(rival => rival.title).join(", ") }
  <button
    class="plain entry"
    aria-label={pattern.title}
    aria-description="You choose {pattern.side.name}. Buttons earned: {earned}."
    aria-current={if fitting.pattern == pattern { "true" }}
    ...
  >
    <Swatch cardigan={pattern.cardigan()}/>
    <strong>"{Int(pattern) + 1}. {pattern.title}"</strong>
    <small>"You choose {pattern.side.name}"</small>
    <span class="earned">
      for rival in beatable {
        <span class={rival.name} class.won={beaten.has(rival)}><i></i>{rival.title}</span>
      }
    </span>
  </button>
}

// A cardigan's fits in miniature.
view Swatch(cardigan: Cardigan) {
  sleeve_count = cardigan.sleeve_count

  <svg viewBox="-4 0 128 56" aria-hidden="true">
    for fit in cardigan.fits key (fit.arm, fit.sleeve) {
      <path d="M {spread(fit.arm, arm_count)} 9 L {spread(fit.sleeve, sleeve_count)} 46"/>
    }
    for arm in 0..arm_count { <circle cx={spread(arm, arm_count)} cy="9" r="3.5"/> }
    for sleeve in 0..sleeve_count {
      <rect
        x={spread(sleeve, sleeve_count) - 4}
        y="45"
        width="8"
        height="14"
        rx="2"
        fill={knit_of(sleeve).color}
      />
    }
  </svg>
}

fn spread(index: Int, count: Int) -> Int { (120 * index + 60) / count }
