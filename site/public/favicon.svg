<svg xmlns="http://www.w3.org/2000/svg" viewBox="0 0 32 32">
  <g fill="#fb9214" stroke="#b84605">
    <circle cx="8.5" cy="23" r="7.5"/>
    <circle cx="23.5" cy="23" r="7.5"/>
    <circle cx="16" cy="10" r="7.5"/>
  </g>
</svg>
