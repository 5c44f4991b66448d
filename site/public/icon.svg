<svg xmlns="http://www.w3.org/2000/svg" viewBox="0 0 16 16" stroke-width="2">
  <rect width="16" height="16" rx="3" fill="#efe4cb"/>
  <path d="M6 3h4M3 5.5h9.5M1 8h14M3.5 10.5h9.5M6 13h4" stroke="#26407c"/>
  <path d="M5.5 8h5" stroke="#ad3528"/>
</svg>
