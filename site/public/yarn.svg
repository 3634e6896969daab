<svg xmlns="http://www.w3.org/2000/svg" viewBox="-32 -32 64 64" stroke="#8f231b" stroke-width="3">
  <circle r="30" fill="#ff6557"/>
  <path fill="none" d="M-28-10Q-4-14 14-26M-30 1Q0-2 23-19M-27 12Q4 9 28-10M-14 10Q-12 20-6 29M-2 7Q0 19 7 29M10 2Q12 15 18 24"/>
</svg>
