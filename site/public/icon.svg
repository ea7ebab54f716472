<svg xmlns="http://www.w3.org/2000/svg" viewBox="0 0 32 32">
  <rect x="1" y="4" width="30" height="10" rx="2" fill="#35ad97"/>
  <rect x="1" y="18" width="30" height="10" rx="2" fill="#ee7b30"/>
  <rect x="12" y="18" width="7" height="10" fill="#33406b"/>
</svg>
