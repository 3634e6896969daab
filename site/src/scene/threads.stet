// The lines between the arms and the sleeves.
import ../rules/fits { Fit }
import ./layout { Layout }

pub view FitLines(layout: Layout, fits: [Fit]) {
  <g>
    for fit in fits key (fit.arm, fit.sleeve) {
      <path class="fit" d={layout.line(:arm(fit.arm), :sleeve(fit.sleeve)).path()}/>
    }
  </g>
}
