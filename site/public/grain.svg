<svg xmlns="http://www.w3.org/2000/svg" width="400" height="400">
  <filter id="grain" x="0" y="0" width="1" height="1">
    <feTurbulence type="fractalNoise" baseFrequency="0.7" numOctaves="2" stitchTiles="stitch"/>
    <feColorMatrix values="0 0 0 0 0.1  0 0 0 0 0.06  0 0 0 0 0.02  0.5 0 0 0 -0.18"/>
  </filter>
  <filter id="stains" x="0" y="0" width="1" height="1">
    <feTurbulence type="fractalNoise" baseFrequency="0.005 0.015" numOctaves="5" stitchTiles="stitch"/>
    <feColorMatrix values="0 0 0 0 0.2  0 0 0 0 0.1  0 0 0 0 0.02  0.5 0 0 0 -0.2"/>
  </filter>
  <rect width="400" height="400" filter="url(#stains)"/>
  <rect width="400" height="400" filter="url(#grain)"/>
</svg>
