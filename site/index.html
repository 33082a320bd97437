<!doctype html>
<html lang="en">
<head>
  <meta charset="utf-8">
  <meta name="viewport" content="width=device-width, initial-scale=1">
  <title>I Believe You Dropped This</title>
  <meta name="description" content="A comedy of manners. Attend a ball where you may address nobody, and steer the evening by dropping things.">
  %SCRIPTS%
  %STYLES%
</head>
<body></body>
</html>
