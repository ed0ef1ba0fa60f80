<svg xmlns="http://www.w3.org/2000/svg" viewBox="0 0 32 32">
  <path d="M11 3Q16 7 21 3L31 9L28 15L25 14V30H7V14L4 15L1 9Z" fill="#c9352d"/>
  <path d="M20 14a5.5 5.5 0 1 0 0 8" fill="none" stroke="#fff" stroke-width="3"/>
</svg>
