<!doctype html>
<html lang="en">
<head>
  <meta charset="utf-8">
  <meta name="viewport" content="width=device-width, initial-scale=1">
  <title>Amber Specimen Trait Matrix</title>
  <link rel="icon" href="/amber.svg">
  %SCRIPTS%
  %STYLES%
</head>
<body></body>
</html>
