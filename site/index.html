<!doctype html>
<html lang="en">
<head>
  <meta charset="utf-8">
  <meta name="viewport" content="width=device-width, initial-scale=1">
  <title>Which Manuscript Copied Which</title>
  <meta name="description" content="A movable family tree of manuscripts, which counts the copying changes that each arrangement needs.">
  %SCRIPTS%
  %STYLES%
</head>
<body></body>
</html>
