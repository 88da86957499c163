<svg xmlns="http://www.w3.org/2000/svg" viewBox="0 0 32 32">
  <rect x="5" y="5" width="26" height="26" rx="2" fill="#eeb0b4"/>
  <rect x="1" y="1" width="27" height="27" rx="2" fill="#fbf0b4"/>
  <path d="M7 8v13M22 8v13M7 14.5h15" stroke="#2c3192" stroke-width="4"/>
</svg>
