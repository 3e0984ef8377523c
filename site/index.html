<!doctype html>
<html lang="en">
<head>
  <meta charset="utf-8">
  <meta name="viewport" content="width=device-width, initial-scale=1">
  <title>Flamingos from Circles</title>
  <meta name="description" content="Pose an animal, and get an emblem made wholly of circular arcs.">
  <link rel="icon" href="/icon.svg" type="image/svg+xml">
  %SCRIPTS%
  %STYLES%
</head>
<body></body>
</html>
