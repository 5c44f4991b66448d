<!doctype html>
<html lang="en">
<head>
  <meta charset="utf-8">
  <meta name="viewport" content="width=device-width, initial-scale=1">
  <title>Wind the Dyed Thread</title>
  <meta name="description" content="An ikat puzzle. Wind one dyed thread round a frame of pegs until its bands make a picture.">
  <link rel="icon" href="/icon.svg">
  %SCRIPTS%
  %STYLES%
</head>
<body></body>
</html>
