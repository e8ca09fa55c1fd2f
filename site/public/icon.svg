<svg xmlns="http://www.w3.org/2000/svg" viewBox="0 0 32 32">
  <rect width="32" height="32" rx="7" fill="#2f7a45"/>
  <path d="M1 4l15 5l15 -2M8 18l8 -9l8 9" fill="none" stroke="#fff" stroke-width="2"/>
  <path d="M6 17h20l-3 11h-14Z" fill="#e8b86a"/>
</svg>
