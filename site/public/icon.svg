<svg xmlns="http://www.w3.org/2000/svg" viewBox="0 0 32 32">
  <g fill="#fff3d6">
    <circle cx="10" cy="17" r="8"/><circle cx="17" cy="10" r="8"/><circle cx="23" cy="18" r="7"/>
  </g>
  <circle cx="16" cy="22" r="6.5" fill="#ffb52e"/>
</svg>
