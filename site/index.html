<!doctype html>
<html lang="en">
<head>
  <meta charset="utf-8">
  <meta name="viewport" content="width=device-width, initial-scale=1">
  <title>Who Touched the Thermostat?</title>
  <meta name="description" content="A logic puzzle. Work out what each coworker can bear, and the order in which they passed the dial.">
  <link rel="icon" href="/icon.svg">
  %SCRIPTS%
  %STYLES%
</head>
<body></body>
</html>
