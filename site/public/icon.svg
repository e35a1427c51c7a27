<svg xmlns="http://www.w3.org/2000/svg" viewBox="0 0 32 32">
  <rect width="32" height="32" rx="7" fill="#1f3a34"/>
  <rect x="7" y="6" width="18" height="20" rx="3" fill="#ffcf4d"/>
  <path d="M16 10v7m0 4.5v.1" stroke="#2c2a26" stroke-width="3.2" stroke-linecap="round"/>
</svg>
