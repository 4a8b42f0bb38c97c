<!doctype html>
<html lang="en">
<head>
  <meta charset="utf-8">
  <meta name="viewport" content="width=device-width, initial-scale=1">
  <meta name="description" content="A dispatch simulator. Move idle ambulances to keep an invented county within eight minutes of help.">
  <title>Ambulance Coverage Gaps</title>
  %SCRIPTS%
  %STYLES%
</head>
<body></body>
</html>
