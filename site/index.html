<!doctype html>
<html lang="en-GB">
<head>
  <meta charset="utf-8">
  <meta name="viewport" content="width=device-width, initial-scale=1">
  <meta name="description" content="A street football word game. Your team spells a word, and has to split into two whenever a car comes by.">
  <link rel="icon" href="/icon.svg">
  <title>Car Coming Through</title>
  %SCRIPTS%
  %STYLES%
</head>
<body></body>
</html>
