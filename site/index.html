<!doctype html>
<html lang="en">
<head>
  <meta charset="utf-8">
  <meta name="viewport" content="width=device-width, initial-scale=1">
  <title>Who Raided the Pantry?</title>
  <meta name="description" content="A pass-around family mystery for 3 to 8 players. The page is the narrator, so nobody sits out.">
  <meta name="theme-color" content="#15112e">
  %SCRIPTS%
  %STYLES%
</head>
<body></body>
</html>
