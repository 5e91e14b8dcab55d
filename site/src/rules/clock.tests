expect moment_text(0) == "day 1, Mon 00:00"
expect moment_text(week - 1) == "day 7, Sun 23:00"
expect moment_text(week + day + 9) == "day 9, Tue 09:00"

expect span_text(1) == "1 hour"
expect span_text(48) == "2 days"
expect span_text(27) == "1 day 3 hours"

expect [10, 17, 18].map(start => next_time_of_day(17, start)) == [17, 17, 41]
expect next_time_of_day(0, 47) == 48
