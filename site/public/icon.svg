<svg xmlns="http://www.w3.org/2000/svg" viewBox="0 0 32 32">
  <path d="M16 2 4 6v10c0 7 5 12 12 14 7-2 12-7 12-14V6z" fill="#14594a"/>
  <path d="m10.5 16 4 4 7-8" fill="none" stroke="#fff" stroke-width="3" stroke-linecap="round"/>
</svg>
