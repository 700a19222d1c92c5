<svg xmlns="http://www.w3.org/2000/svg" viewBox="0 0 32 32">
  <circle cx="16" cy="16" r="13.5" fill="#fffcf5" stroke="#d9a441" stroke-width="5"/>
  <path d="M16 16l6-7" stroke="#d3361a" stroke-width="3" stroke-linecap="round"/>
  <circle cx="16" cy="16" r="4" fill="#153f3f"/>
</svg>
