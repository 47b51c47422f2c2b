<!doctype html>
<html lang="en">
<head>
  <meta charset="utf-8">
  <meta name="viewport" content="width=device-width, initial-scale=1">
  <title>Curbside: grooming van quotes</title>
  <meta name="description" content="Price, water and timing for a mobile pet grooming visit.">
  <link rel="icon" href="/paw.svg">
  %SCRIPTS%
  %STYLES%
</head>
<body></body>
</html>
