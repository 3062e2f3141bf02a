/* A finger that moves up or down scrolls the page, and one that moves across draws. */
svg {
  display: block;
  width: 100%;
  height: 100%;
  background: var(--well);
  border-radius: inherit;
  cursor: crosshair;
  touch-action: pan-y;
}

svg:focus:not(:focus-visible) { outline: none }
.pen { stroke: white; stroke-width: 10px; stroke-linecap: round; vector-effect: non-scaling-stroke }
