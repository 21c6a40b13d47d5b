office lisbon
  reviewer ana  speaks en  knows privacy  works 08:00-16:00
office tokyo
  reviewer ken  speaks en  knows privacy  works 12:00-20:00

app maps
  check policy  language en  specialty privacy  covers sdk  takes 1h  opinions 2

day 1
  09:00 submit maps to lisbon
