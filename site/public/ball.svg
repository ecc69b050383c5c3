<svg xmlns="http://www.w3.org/2000/svg" viewBox="0 0 32 32">
  <circle cx="16" cy="16" r="15" fill="#c0392b"/>
  <g fill="none" stroke="#fff4dc" stroke-width="1.6" stroke-dasharray="2 1.6">
    <path d="M7 5q13 7 15 24"/>
    <path d="M11 3q13 7 15 23"/>
  </g>
</svg>
