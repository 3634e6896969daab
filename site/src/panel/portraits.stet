// A small picture of each tailor.
import ../rivals { Rival }

// People, who could look like anything, are drawn as starfish.
pub view Portrait(of: Rival) {
  <svg class="portrait {of.name}" viewBox="0 0 48 48" aria-hidden="true">
    match of {
      :prawn => {
        <path class="line" d="M12 12Q6 2 24 3M10 14Q-1 14 4 30M17 25l-2 5M23 25l-1 5"/>
        <path d="M22 38L10 33Q13 39 10 45Z"/>
        <path d="M6 14Q26 2 39 14Q48 26 38 38Q30 44 19 39Q31 35 30 28Q29 23 21 25Q10 25 6 14Z"/>
        <path class="line" d="M31 10Q31 18 27 24M42 21L31 27M39 36L30 32"/>
        <Eye x={18} y={16}/>
      }
      :crab => {
        <path
          class="line"
          d="M9 32l-6 3M11 37l-6 6M39 32l6 3M37 37l6 6M12 27l-4-8M36 27l4-8M19 24v-6M29 24v-6"
        />
        <path d="M8 21C-1 19 1 7 6 6L8 13L12 7C16 11 15 20 8 21ZM40 21C49 19 47 7 42 6L40 13L36 7C32 11 33 20 40 21Z"/>
        <ellipse cx="24" cy="32" rx="16" ry="10"/>
        <path class="line" d="M20 33q4 3 8 0"/>
        <Eye x={19} y={18}/>
        <Eye x={29} y={18}/>
      }
      :cuttlefish => {
        <path
          class="frill"
          d="M24 2Q32 1 34 6Q41 8 39 14Q44 19 38 26H10Q4 19 9 14Q7 8 14 6Q16 1 24 2Z"
        />
        <path d="M24 5Q37 8 36 30Q39 42 34 44L31 37Q30 50 25 44L24 38L23 44Q18 50 17 37L14 44Q9 42 12 30Q11 8 24 5Z"/>
        <path class="line" d="M20 12q4-2 8 0M18 17q6-3 12 0M22 27h4"/>
        <Eye x={17} y={27}/>
        <Eye x={31} y={27}/>
      }
      :friend => {
        <path d="M24 3Q28 5 31 17Q44 16 45 20Q43 25 35 30Q40 42 37 45Q32 44 24 38Q16 44 11 45Q8 42 13 30Q5 25 3 20Q4 16 17 17Q20 5 24 3Z"/>
        <path class="line" d="M21 31q3 2 6 0"/>
        <Eye x={19} y={24}/>
        <Eye x={29} y={24}/>
      }
    }
  </svg>
}

view Eye(x: Int, y: Int) {
  <circle class="white" cx={x} cy={y} r="3.8"/>
  <circle class="pupil" cx={x} cy={y} r="1.1"/>
}
