<!doctype html>
<html lang="en">
<head>
  <meta charset="utf-8">
  <meta name="viewport" content="width=device-width, initial-scale=1">
  <title>Paving and Pond Balance</title>
  <meta name="description" content="Works out how much open water new roofs and paving require, in each water level area of a polder.">
  %SCRIPTS%
  %STYLES%
</head>
<body></body>
</html>
