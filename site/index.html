<!doctype html>
<html lang="en">
<head>
  <meta charset="utf-8">
  <meta name="viewport" content="width=device-width, initial-scale=1">
  <title>Moons Between the Rings</title>
  <meta name="description" content="Scan a planet's rings for gaps, and work out which unseen moons cleared them.">
  <meta name="theme-color" content="#090d1a">
  %SCRIPTS%
  %STYLES%
</head>
<body></body>
</html>
