.preview {
  display: flex;
  flex-direction: column;
  height: 100%;
  min-width: 0;
  background: var(--desk);
}

.table-top { flex: 1; min-height: 0; container-type: size; }
.table-top :global(.zoomable-frame) { border-radius: 0; background: none; }
.stage { display: grid; place-items: center; width: 100cqw; height: 100cqh; }

/* The spread is as large as the stage allows, in the book's own proportions. */
.spread {
  display: grid;
  grid-template: 100% / 50% 50%;
  width: min(94cqw, 92cqh * var(--shape));
  aspect-ratio: var(--shape);
}

.leaf {
  --to-edge: to right;
  grid-column: 2;
  background: linear-gradient(var(--to-edge), #4a352024, #4a352008 4%, transparent 10%), var(--paper);
  box-shadow: 0 1px 2px #0003, 0 14px 28px -10px #0006;
}

.leaf.left { --to-edge: to left; grid-column: 1; }

.page-turner { display: flex; align-items: center; justify-content: center; }
.page-turner output { min-width: 8.5rem; text-align: center; font-variant-numeric: tabular-nums; }
