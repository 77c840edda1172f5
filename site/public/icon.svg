<svg xmlns="http://www.w3.org/2000/svg" viewBox="-16 -16 32 32">
  <circle r="16" fill="#121936"/>
  <path d="M0-11 2-2 11 0 2 2 0 11-2 2-11 0-2-2Z" fill="#ff8ad0" transform="rotate(55)"/>
  <path d="M0-15 2.5-2.5 15 0 2.5 2.5 0 15-2.5 2.5-15 0-2.5-2.5Z" fill="#45dcc3" transform="rotate(10)"/>
</svg>
