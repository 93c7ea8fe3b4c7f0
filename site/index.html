<!doctype html>
<html lang="en">
<head>
  <meta charset="utf-8">
  <meta name="viewport" content="width=device-width, initial-scale=1">
  <title>Which Trick Tonight</title>
  <meta name="description" content="Weigh your magic tricks against each other, and against where the guests will stand.">
  %SCRIPTS%
  %STYLES%
</head>
<body></body>
</html>
