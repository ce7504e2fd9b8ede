<!doctype html>
<html lang="en">
<head>
  <meta charset="utf-8">
  <meta name="viewport" content="width=device-width, initial-scale=1">
  <title>Can I return this?</title>
  <meta name="description" content="A returns guide that works out your options, your deadlines and your refund.">
  %SCRIPTS%
  %STYLES%
</head>
<body></body>
</html>
