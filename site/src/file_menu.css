.choices { display: grid; gap: 0.125rem; }
.choices :global(button) { justify-content: start; font-weight: normal; }
small { margin-top: 0.375rem; padding: 0.5rem 0.75rem 0; border-top: 1px solid var(--border); }
