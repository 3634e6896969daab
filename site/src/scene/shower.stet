// A shower of buttons, for a person who has won.
import ../knits { Knit }

const button_count = 36

pub view Shower(width: F64) {
  <g class="shower">
    for index in 0..button_count {
      <g transform="translate({width * (F64(index) + 0.5) / F64(button_count)} -20)">
        // Multiplying by a prime scatters the delays.
        <g class="falling" style.animation-delay="{index * 577 % 1500}ms">
          <circle r={9 + index % 3 * 3} fill={Knit.all[index % Knit.all.size].color}/>
          <path d="M-3-3h.1M3-3h.1M-3 3h.1M3 3h.1"/>
        </g>
      </g>
    }
  </g>
}
