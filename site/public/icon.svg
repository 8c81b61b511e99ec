<svg xmlns="http://www.w3.org/2000/svg" viewBox="0 0 32 32" fill="none" stroke-width="6" stroke-linecap="round">
  <path d="M4 7h5" stroke="#8257d6"/><path d="M17 7h11" stroke="#5d6888"/>
  <path d="M4 16h13" stroke="#3579d6"/><path d="M25 16h3" stroke="#d08410"/>
  <path d="M4 25h8" stroke="#d08410"/><path d="M20 25h3" stroke="#c8479f"/>
</svg>
