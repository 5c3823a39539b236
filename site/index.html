<!doctype html>
<html lang="en">
<head>
  <meta charset="utf-8">
  <meta name="viewport" content="width=device-width, initial-scale=1">
  <meta name="description" content="Draw one path through every panel of a comic page, and watch the story change with the order.">
  <title>Read It Any Way Round</title>
  %SCRIPTS%
  %STYLES%
</head>
<body></body>
</html>
