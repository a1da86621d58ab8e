<svg xmlns="http://www.w3.org/2000/svg" viewBox="0 0 32 32">
  <rect width="32" height="32" rx="7" fill="#14232e"/>
  <path d="M3 12h26" stroke="#ffc53d" stroke-width="1.5" stroke-dasharray="3 2"/>
  <path d="M5 23l6-5 6 6 8-17" fill="none" stroke="#fff" stroke-width="2.5" stroke-linejoin="round"/>
  <circle cx="25" cy="7" r="3.5" fill="#ff5c4d"/>
</svg>
