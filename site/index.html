<!doctype html>
<html lang="en">
<head>
  <meta charset="utf-8">
  <meta name="viewport" content="width=device-width, initial-scale=1">
  <meta name="description" content="Carry furniture up a mountain five times over, and meet your earlier selves on the trail.">
  <link rel="icon" href="/sofa.svg">
  <title>The Sofa on the Mountain</title>
  %SCRIPTS%
  %STYLES%
</head>
<body></body>
</html>
