<!doctype html>
<html lang="en">
<head>
  <meta charset="utf-8">
  <meta name="viewport" content="width=device-width, initial-scale=1">
  <title>First Port on Top</title>
  <meta name="description" content="Drop containers from a swaying crane, and keep the first deliveries on top.">
  <meta name="theme-color" content="#14213a">
  <link rel="icon" href="/icon.svg">
  %SCRIPTS%
  %STYLES%
</head>
<body></body>
</html>
