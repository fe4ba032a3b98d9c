<svg xmlns="http://www.w3.org/2000/svg" viewBox="0 0 32 32">
  <rect width="32" height="32" rx="6" fill="#faf4e6"/>
  <path d="M7 8h18M7 16h3M7 24h18" stroke="#1a1714" stroke-width="6" stroke-linecap="round"/>
  <path d="M18 16h7" stroke="#d9553b" stroke-width="6" stroke-linecap="round"/>
</svg>
