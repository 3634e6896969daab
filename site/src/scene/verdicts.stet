// The marks of a chain and of a crowd. Each has a shape of its own, so neither relies on its color.
import ../rules/crowds { Crowd }
import ../rules/fits { Fit, every_spot }
import ./bows { Bow }
import ./curves { point }
import ./layout { Layout }
import ./numbering { legs_of, number_places }

// A row of dots runs down each unpinned fit, and back up each ribbon between them. The legs are
// numbered in order.
pub view Chain(layout: Layout, links: [Fit], bows: [Bow]) {
  legs = legs_of(links)
  places = number_places(layout, legs, bows)

  <g class="chain">
    for at, leg in legs key at {
      <path class={if leg.is_link { "link" } else { "back" }} d={layout.fit(leg.fit).path()}/>
    }
  </g>
  <g class="order">
    for at, place in places key at {
      <g transform="translate({place.text()})">
        <circle r="15"/>
        <text y="7">"{at + 1}"</text>
      </g>
    }
  </g>
}

// A triangle sits just above each arm's tip, and on each sleeve's cuff.
pub view CrowdMarks(layout: Layout, crowd: Crowd) {
  <g class="crowd">
    for spot in every_spot.filter(spot => crowd.has(spot)) key spot.index() {
      place = layout.place(spot)
      down = if spot is :arm(_) { -48.0 } else { 6.0 }
      <g transform="translate({point(place.x, place.y + down).text()})"><Triangle/></g>
    }
  </g>
}

view Triangle() { <path class="triangle" d="M0-17L18 13H-18Z"/> }

// The same triangle, for a sentence to point to the board with.
pub view CrowdKey(crowd: Crowd) {
  if not crowd.arms.is_empty() {
    <svg class="inline" viewBox="-21 -22 42 42" aria-hidden="true"><Triangle/></svg>
  }
}
