<!doctype html>
<html lang="en">
<head>
  <meta charset="utf-8">
  <meta name="viewport" content="width=device-width, initial-scale=1">
  <title>Light on the Pool Floor</title>
  <meta name="description" content="Place ripples over a tiled pool, and get a seamless loop of the light that they cast on the bottom.">
  <link rel="icon" href="icon.svg">
  %SCRIPTS%
  %STYLES%
</head>
<body></body>
</html>
