.editor {
  display: flex;
  flex-direction: column;
  min-width: 0;
  min-height: 0;
  height: 100%;
  background: var(--card);
}

.editor .empty { margin: auto 1.5rem; }

.title-field {
  flex: none;
  height: 3.25rem;
  padding-inline: 3.5rem 1rem;
  border: 0;
  border-radius: 0;
  background: none;
  box-shadow: none;
  font: 1.375rem var(--font-heading);
  outline-offset: -2px;
}

/* The gutter and the field scroll as one, and share the height of a row. */
.manuscript {
  --row-height: 1.25rem;
  --gutter-width: 2.75rem;
  flex: 1;
  display: grid;
  grid-template-columns: var(--gutter-width) minmax(max-content, 1fr);
  grid-template-rows: minmax(max-content, 1fr);
  min-height: 0;
  overflow: auto;
  scroll-padding: 2rem 2rem 2rem calc(var(--gutter-width) + 1rem);
}

.manuscript :global(.viewer-frame) { border: 0; border-radius: 0; outline: 0; background: none; box-shadow: none; }

.manuscript :global(.code-field) {
  height: 100%;
  max-height: none;
  background: none;
  font: 0.9375rem / var(--row-height) var(--font-heading);
  word-spacing: 0.1em;
  outline: 0;
}

/* The field's own width suits letters that are all as wide as each other, and these aren't. */
.manuscript :global(:is(.code-layers, code)) { width: max-content; min-width: 100%; }
.manuscript :global(.code-line) { padding-right: 1.5rem; }
.manuscript :global(.code-layers) { min-height: 100%; }
.manuscript :global(textarea) { word-spacing: inherit; outline: 0; box-shadow: none; }
.manuscript :global(textarea::selection) { color: transparent; }

.gutter { position: sticky; left: 0; z-index: 1; border-right: 1px solid var(--border); background: var(--card); }
.manuscript:focus-within .gutter { border-color: var(--primary-text); }

.gutter span {
  position: absolute;
  inset: calc(0.5rem + var(--row) * var(--row-height)) 0 auto;
  display: flex;
  align-items: center;
  justify-content: end;
  gap: 0.125rem;
  height: var(--row-height);
  padding-right: 0.375rem;
  color: var(--muted-foreground);
  font-size: 0.6875rem;
  font-variant-numeric: tabular-nums;
}

.gutter .wrapped { color: var(--primary-text); }
.gutter .current { background: var(--highlight); }

/* The field and its unseen copy wrap alike, and scroll as one. */
.running-text { flex: 1; display: grid; grid-template: minmax(max-content, 1fr) / minmax(0, 1fr); min-height: 0; overflow: auto; scroll-padding: 2rem; }
.running-text:focus-within { box-shadow: inset 2px 0 var(--muted-foreground); }

.running-text > * {
  grid-area: 1 / 1;
  padding: 0.5rem 1.5rem 0.5rem 3.5rem;
  font: 0.9375rem / 1.25rem var(--font-heading);
  white-space: pre-wrap;
  overflow-wrap: anywhere;
}

.running-text textarea { width: 100%; max-height: none; border: 0; border-radius: 0; outline: 0; background: none; box-shadow: none; resize: none; }
.row-ends { visibility: hidden; }
.row-ends div { min-height: 1lh; }

.legend {
  display: grid;
  grid-template-columns: repeat(auto-fill, minmax(8.125rem, 1fr));
  gap: 0.25rem 0.5rem;
  margin: 0;
  padding: 0.5rem 0.75rem;
  border-top: 1px solid var(--border);
  font-size: 0.75rem;
}

.legend div { display: flex; align-items: baseline; gap: 0.375rem; white-space: nowrap; }
.legend dt { padding: 0 0.3rem; border-radius: 3px; background: var(--muted); color: var(--foreground); font-size: inherit; }
.legend dd { margin: 0; color: var(--muted-foreground); }
