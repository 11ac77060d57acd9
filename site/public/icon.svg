<svg xmlns="http://www.w3.org/2000/svg" viewBox="0 0 32 32">
  <rect width="32" height="32" fill="#fbf3e2"/>
  <rect y="18" width="32" height="14" fill="#3f97f2"/>
  <path d="M3 18a10 11 0 0 1 20 0z" fill="#ff48b0"/>
  <path d="M3 18a10 5 0 0 0 20 0z" fill="#3f2aa0"/>
  <circle cx="26" cy="15" r="4" fill="#3f2aa0"/>
</svg>
