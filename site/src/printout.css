.printed { overflow: hidden; break-inside: avoid; }
.printed + .printed { break-before: page; }

@media screen {
  .printed { display: none; }
}
