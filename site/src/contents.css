.contents { display: flex; flex-direction: column; min-height: 0; min-width: 0; border-right: 1px solid var(--border); }
.entries { flex: 1; min-height: 0; gap: 1px; padding: 0.375rem; overflow-y: auto; }

.entries :global(li) { gap: 0; padding: 0; border: 0; background: none; box-shadow: none; }
.entries :global(li:hover) { background: var(--muted); }
.entries :global(li:has([aria-current="true"])) { background: var(--highlight); }

.entry { flex: 1; display: flex; align-items: baseline; gap: 0.5rem; min-width: 0; padding: 0.4rem 0.5rem 0.4rem 0; }
.name { flex: 1; font: 0.9375rem / 1.2 var(--font-heading); text-align: start; overflow-wrap: anywhere; }
.number { font-size: 0.75rem; }

footer { display: flex; justify-content: space-between; padding: 0.5rem; }

@media (width < 600px) {
  .contents { border-right: 0; border-bottom: 1px solid var(--border); }
}
