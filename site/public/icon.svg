<svg xmlns="http://www.w3.org/2000/svg" viewBox="0 0 32 32">
  <rect width="32" height="32" rx="6" fill="#8f2b25"/>
  <path d="M11 3v26M21 3v26M11 9h10M11 16h10M11 23h10" transform="rotate(25 16 16)"
    stroke="#ffdf87" stroke-width="3" stroke-linecap="round"/>
</svg>
