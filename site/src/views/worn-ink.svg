<svg xmlns="http://www.w3.org/2000/svg" width="400" height="200">
  <filter id="wear">
    <feTurbulence type="fractalNoise" baseFrequency="0.45" numOctaves="3" seed="4"/>
    <feColorMatrix values="0 0 0 0 0  0 0 0 0 0  0 0 0 0 0  0 0 0 -7 5.1"/>
  </filter>
  <rect width="400" height="200" filter="url(#wear)"/>
</svg>
