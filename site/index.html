<!doctype html>
<html lang="en">
<head>
  <meta charset="utf-8">
  <meta name="viewport" content="width=device-width, initial-scale=1">
  <title>Reasons of Their Own</title>
  <meta name="description" content="Play the wind and the sun. Travelers keep a change only if they believe that it was their own idea.">
  %SCRIPTS%
  %STYLES%
</head>
<body></body>
</html>
