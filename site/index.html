<!doctype html>
<html lang="en">
<head>
  <meta charset="utf-8">
  <meta name="viewport" content="width=device-width, initial-scale=1">
  <title>Platform positions</title>
  <meta name="description" content="Turns coach lists and last-minute changes into cards that show where each coach will stop.">
  %SCRIPTS%
  %STYLES%
</head>
<body></body>
</html>
