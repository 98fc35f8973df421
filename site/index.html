<!doctype html>
<html lang="en">
<head>
  <meta charset="utf-8">
  <meta name="viewport" content="width=device-width, initial-scale=1">
  <title>The Fridge Door Drawbridge</title>
  <meta name="description" content="Pull and clamp the cords outside a toy castle, and deduce its hidden pulleys from how far everything else moves.">
  <link rel="icon" href="/icon.svg">
  %SCRIPTS%
  %STYLES%
</head>
<body></body>
</html>
