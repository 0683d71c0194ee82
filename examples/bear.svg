<?xml version="1.0" encoding="UTF-8"?>
<svg xmlns="http://www.w3.org/2000/svg" viewBox="0 0 200 240">
  <style>
    .fur { fill: #c96; stroke: black }
    #guide { display: none }
  </style>
  <defs>
    <g id="ear"><circle class="fur" r="26"/><circle r="14" fill="pink"/></g>
  </defs>
  <rect width="100%" height="100%" fill="white"/>
  <path class="fur" d="M60 150C25 175 25 215 40 220H160c15-5 15-45-20-70z"/>
  <use href="#ear" x="48" y="45"/>
  <use href="#ear" transform="translate(152 45) scale(-1 1)"/>
  <ellipse class="fur" cx="100" cy="100" rx="72" ry="64"/>
  <g style="fill: black">
    <circle cx="74" cy="88" r="5"/>
    <circle cx="126" cy="88" r="5"/>
    <rect x="93" y="108" width="14" height="9" rx="4"/>
  </g>
  <path d="M100 117v9m-16 0a8 8 0 0 0 16 0 8 8 0 0 0 16 0" fill="none" stroke="black"/>
  <line id="guide" x1="100" x2="100" y2="240" stroke="blue"/>
  <text x="100" y="236" text-anchor="middle">Bear</text>
</svg>
