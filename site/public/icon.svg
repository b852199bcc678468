<svg xmlns="http://www.w3.org/2000/svg" viewBox="0 0 32 32">
  <rect width="32" height="32" rx="7" fill="#b9cd74"/>
  <path d="M7 25 25 7" stroke="#fffaf0" stroke-width="2.5"/>
  <circle cx="7" cy="25" r="4.5" fill="#d2500f"/>
  <circle cx="16" cy="16" r="4" fill="#fffaf0"/>
  <circle cx="25" cy="7" r="4" fill="#2c3a52"/>
</svg>
