.report { display: flex; flex-direction: column; height: 100%; }

header {
  display: flex;
  flex-wrap: wrap;
  align-items: center;
  justify-content: space-between;
  gap: 0.25rem 1rem;
  padding-inline: 0.75rem;
  border-bottom: 1px solid var(--border);
}

.findings { flex: 1; min-height: 0; margin: 0; padding: 0; overflow: auto; }
