<!doctype html>
<html lang="en">
<head>
  <meta charset="utf-8">
  <meta name="viewport" content="width=device-width, initial-scale=1">
  <title>Why a Hull Rights Itself</title>
  <meta name="description" content="Heel a ship with your hand, lift its cargo and let a tank slosh, to see where it stops recovering.">
  %SCRIPTS%
  %STYLES%
</head>
<body></body>
</html>
