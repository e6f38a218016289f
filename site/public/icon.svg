<svg xmlns="http://www.w3.org/2000/svg" viewBox="0 0 32 32">
  <rect width="32" height="32" rx="6" fill="#24493a"/>
  <circle cx="10" cy="10" r="5" fill="#f58f76"/>
  <circle cx="22" cy="10" r="5" fill="#7dbcea"/>
  <circle cx="10" cy="22" r="5" fill="#f7cb3d"/>
  <circle cx="22" cy="22" r="4.2" fill="none" stroke="#fdf8ec" stroke-width="1.6" stroke-dasharray="2.6 1.8"/>
</svg>
