header {
  display: flex;
  flex-wrap: wrap;
  align-items: center;
  min-height: 3.5rem;
  padding-inline: 1rem;
  border-bottom: 1px solid var(--border);
}

h1 { width: var(--entry-list-width); margin: 0; font: 1.25rem var(--font-heading); white-space: nowrap; }
h1 span { position: relative; }
h1 span:first-child { top: -0.3em; }
h1 span:last-child { top: 0.3em; color: var(--primary-text); font-style: italic; }

.work { align-self: stretch; align-items: stretch; margin: 0; border: 0; box-shadow: none; }
.work :global([role="tab"]) { height: auto; }
.actions { display: flex; align-items: center; gap: 0.5rem; margin-left: auto; }

@media (width < 960px) {
  header { padding-top: 0.5rem; row-gap: 0.5rem; }
  .work { order: 1; width: 100%; min-height: 2.5rem; justify-content: space-around; }
}

@media (width < 720px) {
  h1 { width: 100%; padding-block: 0.25rem; text-align: center; }
  .actions { width: 100%; gap: 0.25rem; }
  .actions :global(select) { flex: 1; min-width: 0; text-overflow: ellipsis; }
}
