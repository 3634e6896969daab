// The ribbons that the player has pinned. Each is a broad band, and gets a bow, so it needs no
// color to tell it from a fit or the yarn.
import ../rules/fits { Fit }
import ./layout { Layout }

// These go under the fits, which can still be followed across them.
pub view PinnedRibbons(layout: Layout, pinned: [Fit]) {
  <g class="pinned">
    for ribbon in pinned key (ribbon.arm, ribbon.sleeve) {
      <g>
        <path class="hem" d={layout.fit(ribbon).path()}/>
        <path class="satin" d={layout.fit(ribbon).path()}/>
      </g>
    }
  </g>
}
