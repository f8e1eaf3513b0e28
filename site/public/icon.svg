<svg xmlns="http://www.w3.org/2000/svg" viewBox="0 0 32 32" stroke-width="3" stroke-linecap="round">
  <rect width="32" height="32" rx="6" fill="#fffdf7"/>
  <path d="M5 9h8M12 16h8" stroke="#1e1a16"/>
  <path d="M19 23h8" stroke="#b23a26"/>
</svg>
