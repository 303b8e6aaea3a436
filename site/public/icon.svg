<svg xmlns="http://www.w3.org/2000/svg" viewBox="0 0 32 32" stroke-width="6" stroke-linecap="round">
  <rect width="32" height="32" rx="6" fill="#f3ead7"/>
  <path d="M24 8 8 24" stroke="#1860bf"/>
  <path d="M8 8 24 24" stroke="#c41e2a"/>
</svg>
