<!doctype html>
<html lang="en">
<head>
  <meta charset="utf-8">
  <meta name="viewport" content="width=device-width, initial-scale=1">
  <title>Fleets at the Lodestone</title>
  <meta name="description" content="Race three ships round a magnetic mountain that pulls out their nails.">
  %SCRIPTS%
  %STYLES%
</head>
<body></body>
</html>
