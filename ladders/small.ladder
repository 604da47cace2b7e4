when calendar_days = 0: today
when calendar_days = 1: yesterday
otherwise: {days} days ago
