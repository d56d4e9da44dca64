<!doctype html>
<html lang="en">
<head>
  <meta charset="utf-8">
  <meta name="viewport" content="width=device-width, initial-scale=1">
  <meta name="description" content="Copies of one melody speed up and slow down along the walks that you draw, and all meet on the note that you choose.">
  <link rel="icon" href="/icon.svg">
  <title>Twins in a Slanted Room</title>
  %SCRIPTS%
  %STYLES%
</head>
<body></body>
</html>
