# A ladder with one fault of each kind, for trying out `ago trace`.
when hours < 1: just now
when minutes < 5: moments ago
when calendar_days = 1 and hours < 12: last night
when hours < 48: {hours}h ago
when days < 28: {days}d ago
when months >= 1: {months}mo ago
