<svg xmlns="http://www.w3.org/2000/svg" viewBox="0 0 32 32" stroke="#2a2026" stroke-width="2">
  <rect x="1" y="1" width="30" height="30" fill="#ffe58a"/>
  <path d="M4 16q12-15 24 0q-12 15-24 0z" fill="white"/>
  <circle cx="20" cy="16" r="3.5" fill="#2a2026"/>
</svg>
