# Russian. For whole numbers, "other" takes what CLDR calls "many".
week starts: monday
plural one: n % 10 = 1 and n % 100 != 11
plural few: n % 10 = 2..4 and n % 100 != 12..14

when seconds < 60: только что
when minutes < 60:
  one: {minutes} минуту назад
  few: {minutes} минуты назад
  other: {minutes} минут назад
when calendar_days = 1 and hours >= 6: вчера в {posted.time}
when calendar_days < 2:
  one: {hours} час назад
  few: {hours} часа назад
  other: {hours} часов назад
when calendar_days = 2: позавчера
when months < 1:
  one: {calendar_days} день назад
  few: {calendar_days} дня назад
  other: {calendar_days} дней назад
when years < 1:
  one: {months} месяц назад
  few: {months} месяца назад
  other: {months} месяцев назад
otherwise:
  one: {years} год назад
  few: {years} года назад
  other: {years} лет назад
