<svg xmlns="http://www.w3.org/2000/svg" viewBox="0 0 32 32">
  <circle cx="16" cy="16" r="15" fill="#1b1533"/>
  <circle cx="16" cy="16" r="12" fill="none" stroke="#e0485a" stroke-width="5" stroke-dasharray="6.28"/>
  <circle cx="16" cy="16" r="6" fill="#ffd27a"/>
</svg>
