<!doctype html>
<html lang="en">
<head>
  <meta charset="utf-8">
  <meta name="viewport" content="width=device-width, initial-scale=1">
  <title>A Cardigan for Eight</title>
  <meta name="description" content="A game for two tailors, one strand of yarn and a patient octopus.">
  <link rel="icon" href="/yarn.svg">
  %SCRIPTS%
  %STYLES%
</head>
<body></body>
</html>
