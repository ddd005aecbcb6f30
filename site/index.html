<!doctype html>
<html lang="en">
<head>
  <meta charset="utf-8">
  <meta name="viewport" content="width=device-width, initial-scale=1">
  <title>Wherever You Aren’t Looking</title>
  <meta name="description" content="Chaperone a house party in a living comic. The guests behave perfectly in the panel you watch, and scheme in all the others.">
  <link rel="icon" href="/icon.svg">
  %SCRIPTS%
  %STYLES%
</head>
<body></body>
</html>
