// The marks that alterations leave on the board.
import ../rules/fits { Fit }
import ../rules/game { Change, Game }
import ./layout { Layout }

// `proposed` is one that a player is thinking of making.
pub view Alterations(layout: Layout, game: Game, proposed: Fit?) {
  <g class="alterations">
    for made in game.alterations key made.side {
      // The other tailor may have undone it with their own.
      if game.change_for(made.fit) == made.change { continue }
      <Mark layout={layout} fit={made.fit} change={made.change}/>
    }
    if proposed is some(fit) {
      <Mark class="proposed" layout={layout} fit={fit} change={game.change_for(fit)}/>
    }
  </g>
}

view Mark(layout: Layout, fit: Fit, change: Change, ...g) {
  line = layout.fit(fit)
  <g class={change.name} ...>
    <path class="stitches" d={line.path()}/>
    <g class="patch" transform="translate({line.at(0.5).text()})">
      <circle r="14"/>
      <path d={if change == :sew { "M-7 0h14M0-7v14" } else { "M-5-5l10 10M5-5l-10 10" }}/>
    </g>
  </g>
}
