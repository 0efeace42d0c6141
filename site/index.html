<!doctype html>
<html lang="en">
<head>
  <meta charset="utf-8">
  <meta name="viewport" content="width=device-width, initial-scale=1">
  <meta name="description" content="Throw a drop of universal solvent into a tiny planet, and carve a rosette of tunnels that floats its treasures up.">
  <meta name="theme-color" content="#090a1c">
  <link rel="icon" href="/drop.svg">
  <title>The Drop That Dissolves Everything</title>
  %SCRIPTS%
  %STYLES%
</head>
<body></body>
</html>
