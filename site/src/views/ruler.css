/* The margins line the ruler up with the lanes inside each track. */
.ruler {
  position: relative;
  height: 24px;
  margin: 0 calc(13px + var(--scale-width)) -4px calc(25px + var(--hob-width) + var(--name-width));
  border-bottom: 1px solid var(--seam);
}

.ruler span {
  position: absolute;
  bottom: 0;
  padding-left: 8px;
  border-left: 1px solid #6b574c;
  font-size: 11px;
  white-space: nowrap;
  color: var(--muted-foreground);
}

/* The playhead stands in for the slider's thumb. The slider overhangs by half of that thumb. */
input { position: absolute; inset: 0 -8px; width: calc(100% + 16px); height: 100%; margin: 0; opacity: 0; cursor: ew-resize }
.ruler:has(:focus-visible) { outline: 2px solid var(--ring) }

.playhead { position: absolute; top: 0; bottom: 0; width: 1px; background: white; box-shadow: 0 0 6px var(--cream); pointer-events: none }

.ruler .playhead::before {
  content: "";
  position: absolute;
  left: -6.5px;
  border: 7px solid transparent;
  border-top: 10px solid white;
}

@media (max-width: 640px) {
  .ruler { margin-left: calc(13px + var(--name-width)) }
}
