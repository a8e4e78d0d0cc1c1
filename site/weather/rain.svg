<svg xmlns="http://www.w3.org/2000/svg" width="320" height="320">
  <path stroke="#fff" stroke-opacity=".35" stroke-width="1.5" stroke-linecap="round"
    d="M20 30v26M65 190v20M95 90v30M130 270v24M170 20v20M195 150v28M240 230v22M265 70v26M305 160v20"/>
</svg>
