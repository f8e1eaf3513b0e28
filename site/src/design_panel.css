.design { display: grid; gap: 1.125rem; padding: 1.125rem 1.5rem; }

fieldset {
  display: grid;
  grid-template-columns: repeat(4, minmax(0, 1fr));
  align-items: end;
  gap: 0.5rem 0.75rem;
  margin: 0;
  padding: 0;
  border: 0;
}

legend { margin-bottom: 0.25rem; padding: 0; font: 1.125rem var(--font-heading); }
label { font-size: 0.8125rem; font-weight: normal; color: var(--muted-foreground); }
input:not([type="checkbox"]), select, textarea { width: 100%; color: var(--foreground); }
textarea { min-height: 3.5rem; max-height: 12rem; }
.front { align-items: start; }
.double { grid-column: span 2; }
.room { margin: 0 0 0.4rem; font-size: 0.8125rem; }
.switches { display: grid; gap: 0.375rem; }

@media (width < 600px) {
  fieldset { grid-template-columns: repeat(2, minmax(0, 1fr)); }
}
