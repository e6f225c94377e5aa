<!doctype html>
<html lang="en">
<head>
  <meta charset="utf-8">
  <meta name="viewport" content="width=device-width, initial-scale=1">
  <title>Aircraft Cabin Refit</title>
  <meta name="description" content="Fit a returned airliner to its next airline, and see how much of the old cabin can stay.">
  %SCRIPTS%
  %STYLES%
</head>
<body></body>
</html>
