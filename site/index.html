<!doctype html>
<html lang="en">
<head>
  <meta charset="utf-8">
  <meta name="viewport" content="width=device-width, initial-scale=1">
  <title>Break the Greedy Rule</title>
  <meta name="description" content="Drag intervals to defeat plausible scheduling shortcuts, then watch a proof turn your own best answer into the one rule that survives.">
  <link rel="icon" href="/icon.svg">
  %SCRIPTS%
  %STYLES%
</head>
<body></body>
</html>
