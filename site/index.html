<!doctype html>
<html lang="en">
<head>
  <meta charset="utf-8">
  <meta name="viewport" content="width=device-width, initial-scale=1">
  <meta name="description" content="Winch up a circus frame whose poles never touch, then squash it.">
  <title>The Floating Big Top</title>
  %SCRIPTS%
  %STYLES%
</head>
<body></body>
</html>
