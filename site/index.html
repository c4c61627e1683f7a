<!doctype html>
<html lang="en">
<head>
  <meta charset="utf-8">
  <meta name="viewport" content="width=device-width, initial-scale=1">
  <!-- Otherwise a browser may look the host up unasked, or offer to dial an address's digits. -->
  <meta http-equiv="x-dns-prefetch-control" content="off">
  <meta name="format-detection" content="telephone=no">
  <title>Your link</title>
  %SCRIPTS%
  %STYLES%
</head>
<body><noscript>This page needs JavaScript to read your link.</noscript></body>
</html>
