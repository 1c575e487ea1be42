<svg xmlns="http://www.w3.org/2000/svg" viewBox="0 0 32 32">
  <circle cx="16" cy="17" r="11" fill="none" stroke="#c8602c" stroke-width="3"/>
  <g fill="#17705f">
    <circle cx="16" cy="6" r="5"/><circle cx="25.5" cy="22.5" r="5"/><circle cx="6.5" cy="22.5" r="5"/>
  </g>
</svg>
