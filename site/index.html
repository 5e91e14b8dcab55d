<!doctype html>
<html lang="en">
<head>
  <meta charset="utf-8">
  <meta name="viewport" content="width=device-width, initial-scale=1">
  <title>Member Message Journeys</title>
  <meta name="description" content="Run made-up fitness subscribers through several campaigns at once, and see who gets pestered or forgotten.">
  %SCRIPTS%
  %STYLES%
</head>
<body></body>
</html>
