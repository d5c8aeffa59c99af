<!doctype html>
<html lang="en">
<head>
  <meta charset="utf-8">
  <meta name="viewport" content="width=device-width, initial-scale=1">
  <title>Seeds Aging in the Vault</title>
  <meta name="description" content="Keep 240 heirloom varieties alive for fifty years, with too few plots to regrow them all.">
  <link rel="icon" href="/icon.svg">
  %SCRIPTS%
  %STYLES%
</head>
<body></body>
</html>
