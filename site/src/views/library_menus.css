/* On a phone these share one row with Undo and Redo, which a touch screen makes wider. */
@media (max-width: 540px) {
  .tool { padding-inline: 0.6vw; font-size: min(4vw, 14px) }
  .tool :global(svg) { display: none }
}
