nav { display: flex; flex: none; justify-content: safe center; gap: 0.875rem; padding: 0.5rem 1rem 1rem; overflow-x: auto; scroll-padding-inline: 1rem; }

.thumbnail { display: flex; flex: none; gap: 0; width: auto; border-radius: 1px; box-shadow: 0 1px 3px #0004; opacity: 0.8; }
.thumbnail:hover { opacity: 1; }
.thumbnail[aria-current="true"] { opacity: 1; box-shadow: 0 0 0 2px var(--desk), 0 0 0 4px var(--foreground); }

svg { width: auto; height: 4.25rem; background: var(--paper); }
svg.left { border-right: 1px solid #0002; }
path { stroke: #8a8174; stroke-width: 6; }
.wrapped { stroke: var(--pencil); stroke-width: 14; }
