<!doctype html>
<html lang="en">
<head>
  <meta charset="utf-8">
  <meta name="viewport" content="width=device-width, initial-scale=1">
  <title>Treetop Zip Deliveries</title>
  <meta name="description" content="Push baskets along a sagging cable, so that everyone in the treetops can reach their shopping.">
  <link rel="icon" href="/icon.svg">
  %SCRIPTS%
  %STYLES%
</head>
<body></body>
</html>
