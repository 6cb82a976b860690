<!doctype html>
<html lang="en">
<head>
  <meta charset="utf-8">
  <meta name="viewport" content="width=device-width, initial-scale=1">
  <title>Two Musters</title>
  <meta name="description" content="Reconcile two cattle musters by paddock, and find the fences worth checking.">
  <link rel="icon" href="/tag.svg">
  %SCRIPTS%
  %STYLES%
</head>
<body></body>
</html>
