<!doctype html>
<html lang="en">
<head>
  <meta charset="utf-8">
  <meta name="viewport" content="width=device-width, initial-scale=1">
  <title>Backyard Cricket Scorer</title>
  <meta name="description" content="A ball-by-ball scorer for family cricket, with house rules that give small children a fair turn.">
  <link rel="icon" href="/ball.svg">
  %SCRIPTS%
  %STYLES%
</head>
<body></body>
</html>
