expect moment_text(8 * 1440 + 545) == "day 8 (tuesday) 09:05"
expect moment_text(-60) == "day -1 (sunday) 23:00"
