<!doctype html>
<html lang="en">
<head>
  <meta charset="utf-8">
  <meta name="viewport" content="width=device-width, initial-scale=1">
  <meta name="description" content="Pull a turtle’s survival and breeding curves, and see which protections would halt its decline.">
  <title>Survival Curves for Turtles</title>
  <link rel="icon" href="favicon.svg">
  %SCRIPTS%
  %STYLES%
</head>
<body></body>
</html>
