.entry-marker { position: absolute; top: 0; bottom: 0; border-left: 1px dashed; pointer-events: none; user-select: none }
.entry-marker span { position: absolute; left: 0; padding: 0 4px; font-size: 10.5px; line-height: 13px; white-space: nowrap; background: #0e0b0cb0 }
.near-end span { left: auto; right: 1px }
.entry-notice { margin: 0; font-size: 12.5px }
