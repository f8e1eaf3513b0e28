@import "stet/look";

/* The one color is a proofreader's red. */
@palette { color: #b23a26; gray: warm; buttons: ink }

:root {
  --font-size: 14px;
  --font-heading: "Iowan Old Style", "Palatino Linotype", Palatino, "Times New Roman", serif;
  --radius: 6px;
  --entry-list-width: clamp(11rem, 13.5vw, 15rem);
  --desk: light-dark(#ddd6ca, #171513);
  --highlight: #e9b93a38;

  /* The book stays ink on paper in dark mode too. */
  --paper: #fffdf7;
  --ink: #1e1a16;
  --pale-ink: #6f675c;
  --pencil: #b23a26;
}

@media print {
  html, body { background: none; }
}
