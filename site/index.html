<!doctype html>
<html lang="en">
<head>
  <meta charset="utf-8">
  <meta name="viewport" content="width=device-width, initial-scale=1">
  <title>Roll the Stone Doors</title>
  <meta name="description" content="A puzzle of interlocking millstones. Seal every tunnel of an underground town, and its lamps come on.">
  <meta name="theme-color" content="#1e1317">
  <link rel="icon" href="/icon.svg">
  %SCRIPTS%
  %STYLES%
</head>
<body></body>
</html>
