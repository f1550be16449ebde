<!doctype html>
<html lang="en">
<head>
  <meta charset="utf-8">
  <meta name="viewport" content="width=device-width, initial-scale=1">
  <title>Baby Food Test Certificate</title>
  <meta name="description" content="Carries iron, calcium and sodium readings through dilutions and control checks, to certificates and a rerun list.">
  <link rel="icon" href="/icon.svg">
  %SCRIPTS%
  %STYLES%
</head>
<body></body>
</html>
