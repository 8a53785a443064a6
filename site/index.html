<!doctype html>
<html lang="en">
<head>
  <meta charset="utf-8">
  <meta name="viewport" content="width=device-width, initial-scale=1">
  <meta name="description" content="A Double Dutch game with ink-soaked ropes, where every jump you land is a brushstroke.">
  <title>Two Ropes Paint a Mountain</title>
  %SCRIPTS%
  %STYLES%
</head>
<body></body>
</html>
