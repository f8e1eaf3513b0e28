.wraps { max-height: 100%; margin: 0; padding: 0; border: 0; border-radius: 0; font-size: 0.8125rem; }
.wraps :global(:is(td, th)) { height: auto; padding: 0.25rem 0.75rem; }
.wraps :global(td) { white-space: normal; }

.line-link { height: auto; font-size: inherit; text-align: start; white-space: normal; overflow-wrap: anywhere; }
.excerpt { font: 0.875rem var(--font-heading); overflow-wrap: anywhere; }
.wrapped { color: var(--primary-text); }
.wrapped :global(svg) { display: inline; width: 0.9em; height: 0.9em; margin-right: 0.2em; }
.cure { font-variant-numeric: tabular-nums; white-space: nowrap; }

.cure-all { display: flex; align-items: center; gap: 0.5rem; margin: 0.25rem 0; color: var(--muted-foreground); font-size: 0.8125rem; }

@media (width < 600px) {
  .wraps { padding-inline: 0.75rem; }
  .wraps :global(td) { padding: 0; }
}
