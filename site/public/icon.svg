<svg xmlns="http://www.w3.org/2000/svg" viewBox="0 0 32 32">
  <rect width="32" height="32" rx="8" fill="#b4532a"/>
  <g fill="#fff">
    <circle cx="8" cy="15" r="2.6"/><circle cx="13" cy="9.5" r="2.6"/>
    <circle cx="19" cy="9.5" r="2.6"/><circle cx="24" cy="15" r="2.6"/>
    <path d="M16 15c-4 0-7 5-7 8s4 2 7 2 7 1 7-2-3-8-7-8z"/>
  </g>
</svg>
