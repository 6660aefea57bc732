<!doctype html>
<html lang="en">
<head>
  <meta charset="utf-8">
  <meta name="viewport" content="width=device-width, initial-scale=1">
  <title>Refiling in a New Alphabet</title>
  <meta name="description" content="Re-sort an archive under new spellings, and print its labels, moving list and index.">
  %SCRIPTS%
  %STYLES%
</head>
<body></body>
</html>
