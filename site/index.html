<!doctype html>
<html lang="en">
<head>
  <meta charset="utf-8">
  <meta name="viewport" content="width=device-width, initial-scale=1">
  <title>Regional Content Margins</title>
  <meta name="description" content="How close each car is to losing its tariff preference, and which parts and currencies put it there.">
  %SCRIPTS%
  %STYLES%
</head>
<body></body>
</html>
