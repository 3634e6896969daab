import ./rules/patterns { Pattern }
import ./scene/cardigan { CardiganArt, KnitPatterns }
import ./scene/layout { Layout }
import ./scene/octopus { Octopus }
import ./scene/threads { FitLines }

view Page() {
  first = Pattern.first_fitting.cardigan()
  wide = Layout { is_narrow: false, sleeve_count: first.sleeve_count }

  <main>
    <svg
      viewBox="0 0 {wide.width()} {wide.height()}"
      role="img"
      aria-label="An octopus and a cardigan"
    >
      <KnitPatterns/>
      <FitLines layout={wide} fits={first.fits}/>
      <CardiganArt layout={wide}/>
      <Octopus layout={wide}/>
    </svg>
  </main>
}
