<svg xmlns="http://www.w3.org/2000/svg" viewBox="0 0 32 32" fill="none" stroke-linecap="round">
  <rect width="32" height="32" rx="7" fill="#f4ecd8"/>
  <path d="M4 15c6 4 2-9 7-9s0 12 6 12 1-10 6-10c3 0 2 5 5 5" stroke="#2b7fa8" stroke-width="3"/>
  <path d="M5 25h22" stroke="#c2412d" stroke-width="3.5"/>
</svg>
