<svg xmlns="http://www.w3.org/2000/svg" viewBox="0 0 32 32" fill="none" stroke-width="4" stroke-linecap="round">
  <rect width="32" height="32" rx="7" fill="#0f766e"/>
  <path d="M7 23c10 0 8-7 18-7" stroke="#f2b33d"/>
  <path d="M7 9c10 0 8 7 18 7" stroke="#fff"/>
</svg>
