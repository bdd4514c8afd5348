<!doctype html>
<html lang="en">
<head>
  <meta charset="utf-8">
  <meta name="viewport" content="width=device-width, initial-scale=1">
  <title>Floor Exit Check</title>
  <meta name="description" content="Paint a floor, and find its long escape walks, overloaded doors and single passages.">
  %SCRIPTS%
  %STYLES%
</head>
<body></body>
</html>
