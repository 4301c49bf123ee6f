<svg xmlns="http://www.w3.org/2000/svg" viewBox="0 0 32 32">
  <rect width="32" height="32" rx="7" fill="#e6c590"/>
  <g fill="none" stroke-width="3">
    <path d="M0 22h8m7 0h17" stroke="#1552c9"/>
    <path d="M15 12.5a13 13 0 0 0 10-12.5" stroke="#d3222a"/>
    <path d="M11.5 0v32" stroke="#1c1a19"/>
  </g>
</svg>
