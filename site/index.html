<!doctype html>
<html lang="en">
<head>
  <meta charset="utf-8">
  <meta name="viewport" content="width=device-width, initial-scale=1">
  <title>A Penny a Peep</title>
  <meta name="description" content="Run a kaleidoscope booth, where mirrors multiply every shard you buy.">
  <meta name="theme-color" content="#160d1c">
  <link rel="icon" href="/favicon.svg">
  %SCRIPTS%
  %STYLES%
</head>
<body></body>
</html>
