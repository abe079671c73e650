<!doctype html>
<html lang="en">
<head>
  <meta charset="utf-8">
  <meta name="viewport" content="width=device-width, initial-scale=1">
  <title>The Lesser Climbing Crane</title>
  <meta name="description" content="A platform game about a young tower crane that can climb only when perfectly balanced.">
  %SCRIPTS%
  %STYLES%
</head>
<body></body>
</html>
