.app { height: 100dvh; }
.poems { display: grid; grid-template: minmax(0, 1fr) / 12rem minmax(0, 1fr); height: 100%; }
