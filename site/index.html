<!doctype html>
<html lang="en">
<head>
  <meta charset="utf-8">
  <meta name="viewport" content="width=device-width, initial-scale=1">
  <title>Spider Silk Harp</title>
  <meta name="description" content="Spin a web between two treetops, and play it.">
  <meta name="theme-color" content="#070b1d">
  <link rel="icon" href="/icon.svg">
  %SCRIPTS%
  %STYLES%
</head>
<body></body>
</html>
