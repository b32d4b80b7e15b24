<!doctype html>
<html lang="en">
<head>
  <meta charset="utf-8">
  <meta name="viewport" content="width=device-width, initial-scale=1">
  <title>One Stroke, One Gymnast</title>
  <meta name="description" content="Sweep a line of action, and a gymnast takes the pose on a balance beam.">
  %SCRIPTS%
  %STYLES%
</head>
<body></body>
</html>
