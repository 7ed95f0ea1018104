<svg xmlns="http://www.w3.org/2000/svg" viewBox="0 0 32 32">
  <rect x="1" y="1" width="30" height="30" fill="#fffdf6" stroke="#1b2130" stroke-width="2"/>
  <path d="M6 23C4 9 15 5 16 18C17 5 28 9 26 23" fill="none" stroke="#1c4a9e" stroke-width="3" stroke-linejoin="round"/>
</svg>
