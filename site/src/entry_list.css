.entry-list { display: flex; flex-direction: column; min-height: 0; min-width: 0; border-right: 1px solid var(--border); }
.entries { flex: 1; min-height: 0; gap: 1px; padding: 0.375rem; overflow-y: auto; }

.entries :global(li) { gap: 0; padding: 0; border: 0; background: none; box-shadow: none; }
.entries :global(li:hover) { background: var(--muted); }
.entries :global(li:has([aria-current="true"])) { background: var(--highlight); }

.entry { flex: 1; display: grid; grid-template-columns: minmax(0, 1fr) auto; align-items: baseline; gap: 0 0.5rem; min-width: 0; padding: 0.4rem 0.5rem 0.4rem 0; }
.form { grid-column: 1 / -1; font-size: 0.625rem; letter-spacing: 0.06em; text-align: start; text-transform: uppercase; }
.form-part .name { font-weight: bold; }
.name { font: 0.9375rem / 1.2 var(--font-heading); text-align: start; overflow-wrap: anywhere; }
.number { font-size: 0.75rem; }

footer { display: grid; grid-template-columns: 1fr 1fr; gap: 0.25rem; padding: 0.5rem; }
footer button:not(.icon) { padding-inline: 0.25rem; }
footer .icon { justify-self: end; }

@media (width < 600px) {
  .entry-list { border-right: 0; border-bottom: 1px solid var(--border); }
  footer { grid-template-columns: repeat(4, 1fr); }
}
