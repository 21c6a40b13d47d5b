# Three offices on one clock. Maps outlasts a departure, a silent office and a new build.
# Chess is rejected, and wins its appeal. Nobody can review Ledger in Korean.
network delay 1m-3m loss 5% repeats 2% seed 7

office lisbon
  reviewer ana  speaks pt,en  knows privacy,content   works 08:00-16:00
  reviewer rui  speaks pt,en  knows payments          works 08:00-16:00
office austin
  reviewer joe  speaks en,es  knows privacy,payments  works 10:00-18:00
  reviewer eva  speaks en,es  knows content           works 14:00-22:00
office tokyo
  reviewer ken  speaks ja,en  knows privacy,content   works 23:00-07:00

app maps
  check tracking  language en  specialty privacy   covers sdk       takes 1h   opinions 2
  check billing   language en  specialty payments  covers checkout  takes 90m
  check listing   language ja  specialty content   covers text      takes 30m
app chess
  check chat      language en  specialty content   covers chat      takes 20m
  objection chat by ana
app ledger
  check terms     language ko  specialty payments  covers text      takes 45m

day 1
  08:00 submit chess to lisbon
  08:30 submit maps to lisbon
  09:00 leave rui
  10:20 silence austin
  11:00 appeal chess
  13:00 restore austin
  13:30 submit ledger to tokyo
  15:00 build maps changes checkout
