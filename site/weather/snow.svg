<svg xmlns="http://www.w3.org/2000/svg" width="320" height="320">
  <g stroke="#fff" stroke-opacity=".7" stroke-linecap="round">
    <path stroke-width="5" d="M30 40v.1M150 130v.1M270 250v.1M90 280v.1"/>
    <path stroke-width="3" d="M100 70v.1M220 30v.1M290 110v.1M50 170v.1M190 220v.1M230 160v.1"/>
  </g>
</svg>
