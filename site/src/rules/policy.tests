fn quiet_hours(from: HourOfDay, until: HourOfDay) -> List<Int> {
  policy = Policy { quiet_from: from, quiet_until: until, weekly_cap: 3 }
  List.filled_by(24, hour => hour).filter(hour => policy.is_quiet(5 * day + hour))
}

expect quiet_hours(12, 14) == [12, 13]
expect quiet_hours(22, 2) == [0, 1, 22, 23]
expect quiet_hours(22, 0) == [22, 23]
expect quiet_hours(9, 9) == []
