// The patient customer.
import ../rules/fits { Arm, arm_count }
import ./curves { Curve }
import ./layout { Layout }

pub view Octopus(layout: Layout) {
  <g>
    for arm in [0, 7, 1, 6, 2, 5, 3, 4] { <ArmArt arm={arm} curve={layout.arm(arm)}/> }
    <g transform="translate({layout.middle()} 100)"><Head/></g>
  </g>
}

view ArmArt(arm: Arm, curve: Curve) {
  // The suckers are on the underside, which is to the left of one half of the arms.
  underside = if arm < arm_count / 2 { -1.0 } else { 1.0 }
  sucker_count = 6 + 2 * (2 * arm + 1 - arm_count).abs()

  <g>
    <path class="skin" d={curve.tapered(20.0, 8.0)}/>
    for index in 2..sucker_count {
      along = F64(index) / F64(sucker_count)
      center = curve.beside(along, underside * (11.0 - 8.0 * along))
      <circle class="sucker" cx={center.x} cy={center.y} r={5.2 - 2.8 * along}/>
    }
  </g>
}

view Head() {
  <g>
    <ellipse class="mantle" cy="46" rx="68" ry="32"/>
    <path class="skin" d="M-66 30C-104-30-66-88 0-88C66-88 104-30 66 30"/>
    <path class="shine" d="M-56-36Q-48-64-20-72"/>
    <path class="freckles" d="M30-62h.1M48-48h.1M32-42h.1M58-28h.1"/>
    for x in [-30, 30] {
      <g transform="translate({x} 6)">
        <ellipse class="cheek" cx={x / 2} cy="26" rx="11" ry="7"/>
        <g class="eye">
          <ellipse rx="17" ry="19" fill="white"/>
          <g class="pupil"><circle r="9.5"/><circle cx="-3" cy="-4" r="3" fill="white"/></g>
        </g>
      </g>
    }
    <path class="mouth" d="M-11 38Q0 47 11 38"/>
  </g>
}
