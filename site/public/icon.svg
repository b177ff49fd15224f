<svg xmlns="http://www.w3.org/2000/svg" viewBox="0 0 32 32">
  <rect width="32" height="32" rx="7" fill="#a31f43"/>
  <path d="M6 9Q16 38 26 9" fill="none" stroke="#ffa21f" stroke-width="6" stroke-linecap="round" stroke-dasharray="0 6.1"/>
</svg>
