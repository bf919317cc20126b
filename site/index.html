<!doctype html>
<html lang="en">
<head>
  <meta charset="utf-8">
  <meta name="viewport" content="width=device-width, initial-scale=1">
  <title>A Line for the Monkeys</title>
  <meta name="description" content="Lob a weighted cord through the treetops, and raise a rope bridge that the monkeys will trust.">
  %SCRIPTS%
  %STYLES%
</head>
<body></body>
</html>
