<!doctype html>
<html lang="en">
<head>
  <meta charset="utf-8">
  <meta name="viewport" content="width=device-width, initial-scale=1">
  <title>The Waddling Fossil</title>
  <meta name="description" content="A wooden dinosaur that walks by gravity alone. Alter its legs until it limps or jigs.">
  <link rel="icon" href="/icon.svg">
  %SCRIPTS%
  %STYLES%
</head>
<body></body>
</html>
