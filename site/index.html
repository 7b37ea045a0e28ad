<!doctype html>
<html lang="en">
<head>
  <meta charset="utf-8">
  <meta name="viewport" content="width=device-width, initial-scale=1">
  <title>The Breathing Sea Cave</title>
  <meta name="description" content="A logic puzzle. Chart a sea cave from the air that its blowholes report at three tides.">
  <link rel="icon" href="/icon.svg">
  %SCRIPTS%
  %STYLES%
</head>
<body></body>
</html>
