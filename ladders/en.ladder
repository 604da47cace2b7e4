# English, as in the United States. The first rule that matches wins.
week starts: sunday
plural one: n = 1
weekday names: Monday, Tuesday, Wednesday, Thursday, Friday, Saturday, Sunday
month names: Jan, Feb, Mar, Apr, May, Jun, Jul, Aug, Sep, Oct, Nov, Dec

when seconds < 60: just now
when minutes < 60:
  one: a minute ago
  other: {minutes} minutes ago
when calendar_days = 1 and hours >= 6: yesterday
when calendar_days < 2:
  one: an hour ago
  other: {hours} hours ago
when calendar_days < 7: on {posted.weekday}
when weeks < 2: a week ago
when months < 1: {weeks} weeks ago
when calendar_months = 1: last month
when calendar_months < 12:
  one: a month ago
  other: {months} months ago
otherwise: {posted.month} {posted.day}, {posted.year}
