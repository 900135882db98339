<!doctype html>
<html lang="en">
<head>
  <meta charset="utf-8">
  <meta name="viewport" content="width=device-width, initial-scale=1">
  <meta name="description" content="Build the page that introduces an open dataset, with only the summaries that its table can support.">
  <title>Preface: introduce an open dataset</title>
  %SCRIPTS%
  %STYLES%
</head>
<body></body>
</html>
