<!doctype html>
<html lang="en">
<head>
  <meta charset="utf-8">
  <meta name="viewport" content="width=device-width, initial-scale=1">
  <title>One Plate of Noodles</title>
  <meta name="description" content="Twist the rings of a shared plate to splice noodles, and feed every diner in as few turns as you can.">
  <meta name="theme-color" content="#1f4a3c">
  <link rel="icon" href="/icon.svg">
  %SCRIPTS%
  %STYLES%
</head>
<body></body>
</html>
