<svg xmlns="http://www.w3.org/2000/svg" viewBox="0 0 32 32">
  <rect width="32" height="32" rx="7" fill="#1f7d4d"/>
  <ellipse cx="13" cy="25" rx="7" ry="3" fill="#08140d"/>
  <path d="M13 5l13 5l-13 5z" fill="#ffd23f"/>
  <path d="M13 25V5" stroke="white" stroke-width="2" stroke-linecap="round"/>
</svg>
