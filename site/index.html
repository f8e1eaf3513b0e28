<!doctype html>
<html lang="en">
<head>
  <meta charset="utf-8">
  <meta name="viewport" content="width=device-width, initial-scale=1">
  <meta name="description" content="Type poems, and see them set as the facing pages of a book.">
  <link rel="icon" href="/icon.svg">
  <title>Poetry Page Setter</title>
  %SCRIPTS%
  %STYLES%
</head>
<body></body>
</html>
