<!doctype html>
<html lang="en">
<head>
  <meta charset="utf-8">
  <meta name="viewport" content="width=device-width, initial-scale=1">
  <title>Syndication Territory Grid</title>
  <meta name="description" content="Check exclusive rights to comics and columns across overlapping newspapers, and see what can still be sold.">
  <link rel="icon" href="/icon.svg">
  %SCRIPTS%
  %STYLES%
</head>
<body></body>
</html>
