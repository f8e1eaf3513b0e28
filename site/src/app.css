.app { display: flex; flex-direction: column; height: 100dvh; }
main { flex: 1; min-height: 0; }
.open-tab { height: 100%; margin: 0; padding: 0; overflow: auto; }
.poems { display: grid; grid-template: minmax(0, 1fr) / var(--entry-list-width) minmax(0, 1fr); height: 100%; }

@media print {
  .app { display: none; }
}

@media (width < 600px) {
  .poems { grid-template: 10rem minmax(0, 1fr) / minmax(0, 1fr); }
}
