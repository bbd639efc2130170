<!doctype html>
<html lang="en">
<head>
  <meta charset="utf-8">
  <meta name="viewport" content="width=device-width, initial-scale=1">
  <title>Find the Soft Strut</title>
  <meta name="description" content="Hang coins on a model bridge and read two sag gauges to find its weakened struts before the cart crosses.">
  %SCRIPTS%
  %STYLES%
</head>
<body></body>
</html>
