<!doctype html>
<html lang="en">
<head>
  <meta charset="utf-8">
  <meta name="viewport" content="width=device-width, initial-scale=1">
  <meta name="description" content="Identify a Japanese character from the pieces that you recognize.">
  <title>Characters Inside Characters</title>
  %SCRIPTS%
  %STYLES%
</head>
<body></body>
</html>
