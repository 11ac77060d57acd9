<!doctype html>
<html lang="en">
<head>
  <meta charset="utf-8">
  <meta name="viewport" content="width=device-width, initial-scale=1">
  <title>Heavy Ink, Sleeping Turtle</title>
  <meta name="description" content="Paint pink land on a sleeping turtle, and swing it through the sea to catch some blue.">
  <link rel="icon" href="/icon.svg">
  %SCRIPTS%
  %STYLES%
</head>
<body></body>
</html>
