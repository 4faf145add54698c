<!doctype html>
<html lang="en">
<head>
  <meta charset="utf-8">
  <meta name="viewport" content="width=device-width, initial-scale=1">
  <meta name="description" content="Hide a glowing message in an innocent letter, while the family believes every word.">
  <title>Letters Under the Lamp</title>
  %SCRIPTS%
  %STYLES%
</head>
<body></body>
</html>
