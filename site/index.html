<!doctype html>
<html lang="en">
<head>
  <meta charset="utf-8">
  <meta name="viewport" content="width=device-width, initial-scale=1">
  <title>Marigold Swags Over a Courtyard</title>
  <meta name="description" content="Plan the garlands and lights of a five-day wedding: true curves, headroom checks and orders by the day.">
  <link rel="icon" href="/icon.svg">
  %SCRIPTS%
  %STYLES%
</head>
<body></body>
</html>
