<svg xmlns="http://www.w3.org/2000/svg" viewBox="0 0 32 32">
  <rect width="32" height="32" rx="7" fill="#243168"/>
  <path d="M 5 27 Q 16 -6 27 27" fill="none" stroke="#ffd479" stroke-width="2.5" stroke-linecap="round"/>
  <circle cx="16" cy="10" r="6" fill="#f0453a"/>
</svg>
