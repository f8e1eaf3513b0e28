.sheet {
  display: block;
  width: 100%;
  height: 100%;
  fill: var(--ink);

  /* The width tables have no kerning or ligatures, so the drawing has none either. */
  font-kerning: none;
  font-variant-ligatures: none;
  letter-spacing: 0;
  text-rendering: geometricPrecision;
}

.face-times { font-family: "Times New Roman", "Liberation Serif", Tinos, Times, serif; }
.face-helvetica { font-family: Arial, "Liberation Sans", Arimo, Helvetica, sans-serif; }
.face-courier { font-family: "Courier New", "Liberation Mono", Cousine, Courier, monospace; }

.sheet :global(text) { white-space: pre; }
.sheet :global(.italic) { font-style: italic; }

.sheet :global(.wrap-arrow) {
  fill: none;
  stroke: var(--ink);
  stroke-width: 0.045;
  stroke-linecap: round;
  stroke-linejoin: round;
}

.line-number { font-size: 7px; text-anchor: end; fill: var(--pale-ink); }
.continuation { font-size: 8px; font-style: italic; }
.folio { font-size: 9px; }
.contents-folio { text-anchor: end; }
.contents-part { font-weight: bold; }
.rule { stroke: var(--ink); stroke-width: 0.5; }

/* The red and the highlights are for the editor, and aren't printed. */
.band { fill: none; pointer-events: all; }

@media screen {
  g:has(> .band) { cursor: pointer; }
  g:hover > .band { fill: #0000000b; }
  g.marked > .band { fill: var(--highlight); }
  .wrap { fill: var(--pencil); }
  .wrap :global(.wrap-arrow) { stroke: var(--pencil); stroke-width: 0.07; }
}
