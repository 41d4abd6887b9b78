<!doctype html>
<html lang="en">
<head>
  <meta charset="utf-8">
  <meta name="viewport" content="width=device-width, initial-scale=1">
  <title>A Round Across the Lake</title>
  <meta name="description" content="A game for two, in which every move adds a note to a song for three voices.">
  <link rel="icon" href="/lantern.svg">
  %SCRIPTS%
  %STYLES%
</head>
<body></body>
</html>
