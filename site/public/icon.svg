<svg xmlns="http://www.w3.org/2000/svg" viewBox="0 0 32 32">
  <rect width="32" height="32" rx="7" fill="#2456c9"/>
  <path d="M9 7c4 0 5 2 6.5 6L20 23c.7 1.5 1.5 2 3 2M15.5 13 9 25" fill="none" stroke="#fff" stroke-width="3" stroke-linecap="round"/>
</svg>
