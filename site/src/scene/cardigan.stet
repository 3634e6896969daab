// The cardigan and its odd sleeves.
import ../knits { Knit, knit_of }
import ./layout { Layout, outside_in }

// What's drawn in each 20 by 20 tile of a knit, and the width of its stroke. One with no stroke is
// filled.
table motif(knit: Knit) -> (Str, F64) {
  :stripes => ("M0 5h20", 8.0)
  :spots   => ("M5 5h.1M15 15h.1", 6.5)
  :zigzag  => ("M0 14L10 6L20 14", 3.5)
  :argyle  => ("M10 0L17 10L10 20L3 10Z", 0.0)
  :hearts  => ("M10 16C0 9 5 2 10 7C15 2 20 9 10 16Z", 0.0)
  :cable   => ("M5 0C5 10 15 10 15 20M15 0C15 10 5 10 5 20", 2.5)
  :waves   => ("M0 5q5 6 10 0q5 6 10 0M0 15q5 6 10 0q5 6 10 0", 1.8)
  :tartan  => ("M5 0v20M9 0v20M0 5h20M0 9h20", 1.3)
  :lace    => ("M10 1a9 9 0 1 0 .1 0M10 7a3 3 0 1 0 .1 0", 1.2)
  :stars   => ("M10 3l2 5h5l-4 3.5l1.5 5l-4.5-3l-4.5 3l1.5-5l-4-3.5h5Z", 0.0)
  :checks  => ("M0 0h10v20h10v-10h-20Z", 0.0)
  :rib     => ("M5 0v20M15 0v20", 3.5)
}

// The fills that sleeves, and the arms that wear them, refer to.
pub view KnitPatterns() {
  <defs>
    for knit in Knit.all {
      (path, stroke_width) = motif(knit)
      <pattern id="knit-{Int(knit)}" width="20" height="20" patternUnits="userSpaceOnUse">
        <rect width="20" height="20" fill={knit.color}/>
        if stroke_width == 0.0 {
          <path d={path} fill={knit.trim}/>
        } else {
          <path
            d={path}
            fill="none"
            stroke={knit.trim}
            stroke-width={stroke_width}
            stroke-linecap="round"
          />
        }
      </pattern>
    }
    <pattern id="stockinette" width="10" height="8" patternUnits="userSpaceOnUse">
      <rect width="10" height="8" fill="#e6c995"/>
      <path d="M1 1l4 6l4-6" fill="none" stroke="#cfab6e" stroke-width="1.5"/>
    </pattern>
  </defs>
}

pub view CardiganArt(layout: Layout) {
  <g>
    for sleeve in outside_in(layout.sleeve_count) {
      knit = knit_of(sleeve)
      path = layout.sleeve(sleeve).path()
      <g class="sleeve">
        <path class="seam" d={path}/>
        <path class="wool" d={path} stroke="url(#knit-{sleeve})"/>
        <g class="cuff" transform="translate({layout.place(:sleeve(sleeve)).text()})">
          <rect x="-20" y="-2" width="40" height="22" rx="6" fill={knit.color}/>
          <path d="M-12 6v10M-4 7v10M4 7v10M12 6v10"/>
          <ellipse rx="17" ry="4.5"/>
        </g>
      </g>
    }
    <Body middle={layout.middle()}/>
  </g>
}

view Body(middle: F64) {
  <g class="body" transform="translate({middle} 660)">
    <path
      fill="url(#stockinette)"
      d="M-34 0Q-88 6-96 36Q-102 76-92 112H92Q102 76 96 36Q88 6 34 0Z"
    />
    <path class="lining" d="M-34 0Q0 8 34 0L0 46Z"/>
    <path class="band" d="M-94 106H94V116Q94 122 88 122H-88Q-94 122-94 116Z"/>
    <path class="band" d="M-42 1L-28-2L0 36L28-2L42 1L9 48V122H-9V48Z"/>
    <path class="band" d="M-72 66h40v20q0 8-8 8h-24q-8 0-8-8ZM32 66h40v20q0 8-8 8h-24q-8 0-8-8Z"/>
    for y in [56, 75, 94, 113] { <circle cy={y} r="5"/> }
  </g>
}
