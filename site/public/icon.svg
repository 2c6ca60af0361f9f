<svg xmlns="http://www.w3.org/2000/svg" viewBox="0 0 32 32">
  <rect x="8" y="1" width="23" height="23" rx="5" fill="#f0a35e"/>
  <rect x="1" y="8" width="23" height="23" rx="5" fill="#14635c"/>
  <path d="M7 20l4 4 7-9" fill="none" stroke="#fff" stroke-width="3" stroke-linecap="round" stroke-linejoin="round"/>
</svg>
