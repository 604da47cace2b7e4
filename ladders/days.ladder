when days < 1: today
  means: calendar_days = 0
when days = 1: yesterday
  means: calendar_days = 1
when days < 3: {days} days ago
  means: calendar_days = days
otherwise: earlier
