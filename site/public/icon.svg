<svg xmlns="http://www.w3.org/2000/svg" viewBox="-16 -16 32 32">
  <circle r="16" fill="#f2c99c"/>
  <g fill="#8a3a0e">
    <path id="petals" d="M0-3C-4-7-3-11 0-14 3-11 4-7 0-3ZM0 3C-4 7-3 11 0 14 3 11 4 7 0 3Z"/>
    <use href="#petals" transform="rotate(60)"/>
    <use href="#petals" transform="rotate(120)"/>
  </g>
</svg>
