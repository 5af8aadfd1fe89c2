<!doctype html>
<html lang="en">
<head>
  <meta charset="utf-8">
  <meta name="viewport" content="width=device-width, initial-scale=1">
  <meta name="description" content="See how an online game's matchmaking behaves as its players thin out.">
  <title>Matchmaking After Midnight</title>
  %SCRIPTS%
  %STYLES%
</head>
<body></body>
</html>
