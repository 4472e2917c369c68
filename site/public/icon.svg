<svg xmlns="http://www.w3.org/2000/svg" viewBox="0 0 32 32">
  <rect width="32" height="32" rx="6" fill="#14213a"/>
  <rect x="11" y="4" width="10" height="7" rx="1" fill="#ee5a4b"/>
  <rect x="7" y="12.5" width="18" height="7" rx="1" fill="#f9c234"/>
  <rect x="3" y="21" width="26" height="7" rx="1" fill="#45bd78"/>
</svg>
