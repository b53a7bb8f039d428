<!doctype html>
<html lang="en">
<head>
  <meta charset="utf-8">
  <!-- A phone's keyboard is asked to shrink the window, so that it doesn't cover Save request. -->
  <meta name="viewport" content="width=device-width, initial-scale=1, interactive-widget=resizes-content">
  <title>Evenhand</title>
  %SCRIPTS%
  %STYLES%
</head>
<body></body>
</html>
