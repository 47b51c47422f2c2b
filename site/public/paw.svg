<svg xmlns="http://www.w3.org/2000/svg" viewBox="0 0 32 32" fill="#ffcf5c">
  <rect width="32" height="32" rx="8" fill="#0e4644"/>
  <circle cx="7" cy="15" r="3"/>
  <circle cx="12.5" cy="9" r="3"/>
  <circle cx="19.5" cy="9" r="3"/>
  <circle cx="25" cy="15" r="3"/>
  <ellipse cx="16" cy="21" rx="7" ry="6"/>
</svg>
