<svg xmlns="http://www.w3.org/2000/svg" viewBox="0 0 32 32">
  <rect width="32" height="32" rx="7" fill="#0d6b66"/>
  <path d="M13 6h6v7l6 11a1.5 1.5 0 0 1-1.3 2H8.3A1.5 1.5 0 0 1 7 24l6-11z" fill="#fff"/>
</svg>
