.printed { overflow: hidden; break-inside: avoid; }

/* A book is printed in one black ink. */
.printed { --ink: #000; --pale-ink: #000; font-variant-emoji: text; }

.printed + .printed { break-before: page; }

@media screen {
  .printed { display: none; }
}
