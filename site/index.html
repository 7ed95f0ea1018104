<!doctype html>
<html lang="en">
<head>
  <meta charset="utf-8">
  <meta name="viewport" content="width=device-width, initial-scale=1">
  <title>Step Sequence Wrist Cards</title>
  <meta name="description" content="Draw a figure skating step sequence, and print it as a folding strip to wear on the wrist.">
  <link rel="icon" href="/icon.svg">
  %SCRIPTS%
  %STYLES%
</head>
<body></body>
</html>
