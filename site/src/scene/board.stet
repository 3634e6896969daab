// The picture, with a button laid over each arm and sleeve.
import viewport
import ../knits { title_of }
import ../rules/fits { Spot }
import ../rules/game { Game }
import ./alterations { Alterations }
import ./bows { Bow, Bows }
import ./cardigan { CardiganArt, KnitPatterns }
import ./layout { Layout }
import ./octopus { Octopus }
import ./picture { PegLook, Picture, Play, Teaching }
import ./pins { PinnedRibbons }
import ./shower { Shower }
import ./slip { SlipMarks }
import ./threads { FitLines, GoldRibbons, Yarn }
import ./verdicts { Chain, CrowdMarks }

pub view Board(picture: Picture, on.choose: Spot) {
  var inspected: Spot? = none
  live plan = Layout { is_narrow: viewport.width < 700, sleeve_count: picture.game.sleeve_count }
  live bows = picture.bows(@plan)

  <div class="board" class.upright={@plan.is_narrow}>
    <svg
      viewBox="0 0 {@plan.width()} {@plan.height()}"
      role="img"
      aria-label="An octopus above a cardigan, with lines from its arms to the sleeves that they fit"
    >
      <KnitPatterns/>
      if picture.overlay is :play(play) {
        <PinnedRibbons layout={@plan} pinned={play.pinned}/>
        <Bows bows={@bows}/>
      }
      <FitLines layout={@plan} game={picture.game} inspected={@inspected}/>
      if picture.overlay is :lesson(teaching) {
        <GoldRibbons layout={@plan} gold={teaching.revealed.gold}/>
        <Bows bows={@bows}/>
      }
      <CardiganArt layout={@plan}/>
      <Octopus
        layout={@plan}
        worn={picture.worn}
        watching={@inspected else picture.game.yarn.last()}
      />
      <Yarn layout={@plan} yarn={picture.game.yarn}/>
      match picture.overlay {
        :play(play) => <PlayMarks layout={@plan} game={picture.game} play={play} bows={@bows}/>
        :lesson(teaching) => <LessonMarks layout={@plan} game={picture.game} teaching={teaching}/>
      }
    </svg>
    <p class="remark" key={picture.remark}>{picture.remark}</p>
    for spot in picture.game.spots() key spot.index() {
      place = @plan.place(spot)
      <Peg
        game={picture.game}
        spot={spot}
        look={picture.look_of(spot)}
        style.left="{100.0 * place.x / @plan.width()}%"
        style.top="{100.0 * place.y / @plan.height()}%"
        on.click={on.choose(spot)}
        on.pointerenter={@inspected = spot}
        on.pointerleave={@inspected = none}
        on.focus={@inspected = spot}
        on.blur={@inspected = none}
      />
    }
  </div>
}

view PlayMarks(layout: Layout, game: Game, play: Play, bows: [Bow]) {
  <Alterations layout={layout} game={game} proposed={play.mode.proposal()}/>
  match play.mode.verdict() {
    some(:chain(links)) => <Chain layout={layout} links={links} bows={bows}/>
    some(:largest(crowd)) => <CrowdMarks layout={layout} crowd={crowd}/>
    none => {}
  }
  if play.is_celebrating { <Shower width={layout.width()}/> }
}

view LessonMarks(layout: Layout, game: Game, teaching: Teaching) {
  <Alterations layout={layout} game={game} proposed={none}/>
  <CrowdMarks layout={layout} crowd={teaching.crowd}/>
  if not teaching.slip_marks.is_empty() {
    <SlipMarks layout={layout} game={game} marks={teaching.slip_marks}/>
  }
}

view Peg(game: Game, spot: Spot, look: PegLook, ...button) {
  <button
    class="plain peg {spot.side().name}"
    class.offered={look.is_offered}
    class.visited={game.yarn.has(spot)}
    class.paired={look.is_paired}
    class.left-over={look.is_left_over}
    class.tip={game.yarn.last() == spot}
    aria-pressed={look.is_picked}
    aria-label={title_of(spot)}
    aria-description={look.description}
    aria-disabled={not look.takes_choices}
    ...
  >
    <span class="tag">
      if spot is :arm(arm) { "{arm + 1}" } else { {title_of(spot)} }
    </span>
  </button>
}
