<!doctype html>
<html lang="en">
<head>
  <meta charset="utf-8">
  <meta name="viewport" content="width=device-width, initial-scale=1">
  <title>The House With Missing Rooms</title>
  <meta name="description" content="A puzzle. Tuck whole strips out of a house to work a piano toward the parlor.">
  %SCRIPTS%
  %STYLES%
</head>
<body></body>
</html>
