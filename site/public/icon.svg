<svg xmlns="http://www.w3.org/2000/svg" viewBox="0 0 32 32" stroke-width="4" stroke-linecap="round">
  <rect width="32" height="32" rx="6" fill="#191b22"/>
  <path d="M21 8h4M7 16h2M19 24h6" stroke="#424654"/>
  <path d="M7 8h8M15 16h10M7 24h6" stroke="#ffc876"/>
</svg>
