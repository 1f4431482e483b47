<svg xmlns="http://www.w3.org/2000/svg" viewBox="-10 -10 20 20">
  <rect x="-10" y="-10" width="20" height="20" rx="4" fill="#a8481f"/>
  <path d="M3 6V-6H0L-3 -3L0 0H3M0 0L-3 6" fill="none" stroke="#f8f1e3" stroke-width="1.8" stroke-linecap="round" stroke-linejoin="round"/>
</svg>
