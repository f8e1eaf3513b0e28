.report { display: flex; flex-direction: column; height: 100%; }

header {
  display: flex;
  flex-wrap: wrap;
  align-items: center;
  justify-content: space-between;
  gap: 0.25rem 1rem;
  padding-inline: 0.75rem;
  border-bottom: 1px solid var(--border);
}

.findings { flex: 1; min-height: 0; margin: 0; padding: 0; overflow: auto; }
.topics { margin: 0; border: 0; box-shadow: none; }

.all-clear { display: flex; align-items: center; justify-content: center; gap: 0.5rem; padding: 2rem 1rem; color: var(--muted-foreground); }

.notes { margin: 0; padding: 0; list-style: none; font-size: 0.8125rem; }
.notes li { display: grid; grid-template-columns: 4.5rem 1fr; align-items: baseline; justify-items: start; padding: 0.5rem 0.75rem; border-bottom: 1px solid var(--border); }
.notes button { font-size: inherit; }
