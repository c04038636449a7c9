<!doctype html>
<html lang="en">
<head>
  <meta charset="utf-8">
  <meta name="viewport" content="width=device-width, initial-scale=1">
  <meta name="description" content="A quiet game. Sweep a sand picture into one heap, and pour it into a stream.">
  <title>Sweeping the Sand Picture</title>
  %SCRIPTS%
  %STYLES%
</head>
<body></body>
</html>
