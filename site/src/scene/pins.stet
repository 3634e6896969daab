// The ribbons that the player has pinned. Each is a broad band with a bow, so it needs no color to
// tell it from a fit or the yarn.
import ../rules/fits { Fit }
import ./layout { Layout }

// These go under the fits, which can still be followed across them.
pub view PinnedRibbons(layout: Layout, ribbons: [Fit]) {
  <g class="pinned">
    for ribbon in ribbons key (ribbon.arm, ribbon.sleeve) {
      <g>
        <path class="hem" d={layout.fit(ribbon).path()}/>
        <path class="satin" d={layout.fit(ribbon).path()}/>
      </g>
    }
  </g>
  <g class="bows">
    for ribbon in ribbons key (ribbon.arm, ribbon.sleeve) {
      <g transform="translate({layout.fit(ribbon).at(0.24).text()})">
        <path d="M0 0L-19-12Q-24 0-19 12ZM0 0L19-12Q24 0 19 12Z"/>
        <circle r="5"/>
      </g>
    }
  </g>
}
