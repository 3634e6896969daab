// The weed and bubbles behind the page.

// Each is a place across the seabed, and a height.
const fronds = [(14, 1.5), (44, 0.9), (76, 0.55), (1010, 0.6), (1045, 1.0), (1420, 1.3)]

// Each is a center and a radius.
const bubbles = [(40, 440, 7), (110, 150, 5), (385, 120, 9), (930, 150, 6), (995, 500, 8)]

pub view Seabed() {
  <svg viewBox="0 0 1440 900" preserveAspectRatio="xMinYMax slice" aria-hidden="true">
    for (x, height) in fronds key x {
      <path
        class="frond"
        transform="translate({x} 900) scale({height})"
        d="M-8 0C-34-60 14-90-12-150C-24-184 0-210 6-240C20-200 0-184 12-150C36-84-6-60 10 0Z"
      />
    }
    <path class="sand" d="M0 862Q240 826 520 858T1040 852T1440 846V900H0Z"/>
    for (x, y, radius) in bubbles key x {
      <circle cx={x} cy={y} r={radius}/>
      <circle cx={x + 12} cy={y - 28} r={radius / 2}/>
    }
  </svg>
}
