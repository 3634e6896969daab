// The picture, with a button laid over each arm and sleeve.
import viewport
import ../knits { title_of }
import ../rules/fits { Spot }
import ../rules/pairing { partner }
import ../words
import ./alterations { Alterations }
import ./bows { Bows }
import ./cardigan { CardiganArt, KnitPatterns }
import ./findings { Chain, CrowdMarks }
import ./layout { Layout }
import ./octopus { Octopus }
import ./picture { Picture }
import ./pins { PinnedRibbons }
import ./shower { Shower }
import ./slip { SlipMarks }
import ./threads { FitLines, Ribbons, Yarn }

pub view Board(picture: Picture, on.choose: Spot) {
  var inspected: Spot? = none
  live plan = Layout { is_narrow: viewport.width < 700, sleeve_count: picture.game.sleeve_count }

  <div class="board" class.upright={@plan.is_narrow}>
    <svg
      viewBox="0 0 {@plan.width()} {@plan.height()}"
      role="img"
      aria-label="An octopus above a cardigan, with lines from its arms to the sleeves that they fit"
    >
      <KnitPatterns/>
      <PinnedRibbons layout={@plan} ribbons={picture.pinned}/>
      <FitLines layout={@plan} game={picture.game} inspected={@inspected}/>
      if picture.revealed is some(revealed) {
        <Ribbons layout={@plan} pairs={revealed.pairs}/>
        <Bows layout={@plan} own={revealed.own()} ribbons={revealed.pairs}/>
      }
      <CardiganArt layout={@plan}/>
      <Octopus
        layout={@plan}
        worn={picture.worn}
        watching={@inspected else picture.game.yarn.last()}
      />
      <Yarn layout={@plan} yarn={picture.game.yarn}/>
      <Alterations layout={@plan} game={picture.game} proposed={picture.proposal}/>
      match picture.finding {
        some(:chain(links)) => <Chain layout={@plan} links={links} ribbons={picture.pinned}/>
        some(:largest(crowd)) => <CrowdMarks layout={@plan} crowd={crowd}/>
        none => {}
      }
      if not picture.marks.is_empty() {
        <SlipMarks layout={@plan} game={picture.game} marks={picture.marks}/>
      }
      if picture.is_celebrating { <Shower width={@plan.width()}/> }
    </svg>
    <p class="remark" key={picture.remark}>{picture.remark}</p>
    for spot in picture.game.spots() key spot.index() {
      place = @plan.place(spot)
      <Peg
        picture={picture}
        spot={spot}
        style.left="{100.0 * place.x / @plan.width()}%"
        style.top="{100.0 * place.y / @plan.height()}%"
        on.click={on.choose(spot)}
        on.pointerenter={@inspected = spot}
        on.pointerleave={@inspected = none}
        on.focus={@inspected = spot}
        on.blur={@inspected = none}
      />
    }
  </div>
}

view Peg(picture: Picture, spot: Spot, ...button) {
  paired_with = if picture.revealed is some(revealed) {
    partner(revealed.pairs, spot)
  } else {
    none
  }
  own = picture.revealed?.own() else picture.pinned
  <button
    class="plain peg {spot.side().name}"
    class.offered={picture.offered.has(spot)}
    class.visited={picture.game.yarn.has(spot)}
    class.paired={paired_with is not none}
    class.left-over={picture.revealed?.left_over().has(spot) else false}
    class.tip={picture.game.yarn.last() == spot}
    aria-pressed={picture.picked?.has(spot)}
    aria-label={title_of(spot)}
    aria-description={words.description(picture.game, spot, paired_with, own)}
    aria-disabled={not picture.takes_choices}
    ...
  >
    <span class="tag">
      if spot is :arm(arm) { "{arm + 1}" } else { {title_of(spot)} }
    </span>
  </button>
}
