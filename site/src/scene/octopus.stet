// The patient customer.
import ../rules/fits { Arm, Fit, Sleeve, Spot, arm_count }
import ./curves { Curve, Point, point }
import ./layout { Layout, outside_in }

pub view Octopus(layout: Layout, worn: [Fit], watching: Spot?) {
  gaze = match watching {
    some(spot) => point(14.0 * (layout.place(spot).x / layout.width() - 0.5), 6.0)
    none => point(0.0, 0.0)
  }

  <g>
    for arm in outside_in(arm_count) {
      sleeve = worn.first_where(fit => fit.arm == arm)?.sleeve
      <ArmArt arm={arm} curve={layout.arm(arm)} wearing={sleeve}/>
    }
    <g transform="translate({layout.middle()} 100)"><Head gaze={gaze}/></g>
  </g>
}

view ArmArt(arm: Arm, curve: Curve, wearing: Sleeve?) {
  // The suckers are on the underside, which is to the left of one half of the arms.
  underside = if arm < arm_count / 2 { -1.0 } else { 1.0 }
  sucker_count = 6 + 2 * (2 * arm + 1 - arm_count).abs()

  <g>
    <path class="skin" d={curve.tapered(20.0, 8.0)}/>
    for index in 2..sucker_count {
      along = F64(index) / F64(sucker_count)
      center = curve.beside(along, underside * (11.0 - 8.0 * along))
      <circle class="sucker" cx={center.x} cy={center.y} r={5.2 - 2.8 * along}/>
    }
    if wearing is some(sleeve) {
      <path
        class="worn"
        data-arm={arm}
        d={curve.tapered(25.0, 14.0, start: 0.3)}
        fill="url(#knit-{sleeve})"
      />
    }
  </g>
}

view Head(gaze: Point) {
  <g>
    <ellipse class="mantle" cy="46" rx="68" ry="32"/>
    <path class="skin" d="M-66 30C-104-30-66-88 0-88C66-88 104-30 66 30"/>
    <path class="shine" d="M-56-36Q-48-64-20-72"/>
    <path class="freckles" d="M30-62h.1M48-48h.1M32-42h.1M58-28h.1"/>
    for x in [-30, 30] {
      <g transform="translate({x} 6)">
        <ellipse class="cheek" cx={x / 2} cy="26" rx="11" ry="7"/>
        <g class="eye">
          <ellipse rx="17" ry="19" fill="white"/>
          <g class="pupil" style.translate="{gaze.x}px {gaze.y}px">
            <circle r="9.5"/><circle cx="-3" cy="-4" r="3" fill="white"/>
          </g>
        </g>
      </g>
    }
    <path class="mouth" d="M-11 38Q0 47 11 38"/>
  </g>
}
