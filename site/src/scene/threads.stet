// The lines between the arms and the sleeves.
import ../rules/fits { Fit, Spot }
import ../rules/game { Game }
import ./layout { Layout }

// The fits of `inspected` stand out, so that a player can look ahead.
pub view FitLines(layout: Layout, game: Game, inspected: Spot?) {
  <g class="fits">
    for fit in game.fits key (fit.arm, fit.sleeve) {
      is_in_play = game.is_in_play(fit)
      <path
        class="fit"
        class.passed={not is_in_play}
        class.next={is_in_play and game.yarn.last() is some(end) and fit.touches(end)}
        class.inspected={is_in_play and inspected is some(spot) and fit.touches(spot)}
        d={layout.fit(fit).path()}
      />
    }
  </g>
}

pub view Yarn(layout: Layout, yarn: [Spot]) {
  <g class="yarn">
    for at, spot in yarn key (at, spot.index()) {
      curve = if at == 0 { layout.cast_on(spot) } else { layout.line(yarn[at - 1], spot) }
      <g class="strand">
        <path class="edge" pathLength="1" d={curve.path()}/>
        <path class="core" pathLength="1" d={curve.path()}/>
        <path class="twist" d={curve.path()}/>
      </g>
    }
    <g transform="translate({layout.ball().text()})">
      <g class="ball" style.rotate="{yarn.size * 50}deg" style.scale="{100 - yarn.size * 2}%">
        <circle r="30"/>
        <path d="M-28-10Q-4-14 14-26M-30 1Q0-2 23-19M-27 12Q4 9 28-10M-14 10Q-12 20-6 29M-2 7Q0 19 7 29M10 2Q12 15 18 24M20-4Q22 8 26 15"/>
      </g>
    </g>
  </g>
}

// The revealed pairing. A ribbon that stays from one position to the next isn't drawn again.
pub view GoldRibbons(layout: Layout, gold: [Fit]) {
  <g class="gold">
    for pair in gold key (pair.arm, pair.sleeve) {
      <path pathLength="1" style.animation-delay="{pair.arm * 60}ms" d={layout.fit(pair).path()}/>
    }
  </g>
}
