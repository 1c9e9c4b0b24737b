<svg xmlns="http://www.w3.org/2000/svg" viewBox="-16 -16 32 32">
  <circle r="16" fill="#f2a91e"/>
  <g fill="#fffcf2" transform="rotate(-50)">
    <ellipse cx="2" rx="2.4" ry="14"/>
    <ellipse cx="-1" rx="9" ry="1.8"/>
    <ellipse cx="-8" rx="1.4" ry="4.5"/>
  </g>
</svg>
