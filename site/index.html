<!doctype html>
<html lang="en">
<head>
  <meta charset="utf-8">
  <meta name="viewport" content="width=device-width, initial-scale=1">
  <title>Crew Rest at Sea</title>
  <meta name="description" content="Checks a cruise ship crew’s rest over every rolling day and week, and shows what erodes it.">
  %SCRIPTS%
  %STYLES%
</head>
<body></body>
</html>
