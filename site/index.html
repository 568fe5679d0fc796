<!doctype html>
<html lang="en">
<head>
  <meta charset="utf-8">
  <meta name="viewport" content="width=device-width, initial-scale=1">
  <meta name="description" content="Scrub a traveler's body clock against local time, and compare two ways of handling a layover.">
  <title>Body Clock Across a Trip</title>
  %SCRIPTS%
  %STYLES%
</head>
<body></body>
</html>
