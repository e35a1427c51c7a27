<!doctype html>
<html lang="en">
<head>
  <meta charset="utf-8">
  <meta name="viewport" content="width=device-width, initial-scale=1">
  <title>The Exam Nobody Expects</title>
  <meta name="description" content="A teacher and a class fight over a branching school calendar. Can any exam day still come as a surprise?">
  <link rel="icon" href="icon.svg">
  %SCRIPTS%
  %STYLES%
</head>
<body></body>
</html>
