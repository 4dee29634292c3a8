<!doctype html>
<html lang="en">
<head>
  <meta charset="utf-8">
  <meta name="viewport" content="width=device-width, initial-scale=1">
  <meta name="theme-color" content="#000000">
  <meta name="description" content="Hop from one star pattern to the next, and reach faint targets before they set.">
  <title>Star Hopping Night Guide</title>
  %SCRIPTS%
  %STYLES%
</head>
<body></body>
</html>
