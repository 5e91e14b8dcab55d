// Time in a run is counted in whole hours from midnight on the Monday when the campaigns launch.
// What a member did before the launch has a negative hour.
pub type Hour = Int
pub type HourOfDay = Int where 0 <= it < 24

pub const day = 24
pub const week = 7 * day

pub const run_weeks = 8
pub const run_days = 7 * run_weeks

pub const weekdays: List<Text> = ["Mon", "Tue", "Wed", "Thu", "Fri", "Sat", "Sun"]

// This has a name so that a run's claim not to panic can allow for just this sum to overflow.
pub fn hours_after(start: Hour, hours: Int) -> Hour { start + hours }

// The first hour, from `start` on, when the clock shows this time.
pub fn next_time_of_day(time: HourOfDay, start: Hour) -> Hour {
  claim start <= result < start + 24 and result.floor_mod(24) == time

  hours_after(start, (time - start.floor_mod(day)).floor_mod(day))
}

// The launch is on day 1.
pub fn day_number(hour: Hour) -> Int { hour.floor_div(day) + 1 }

pub fn time_text(hour: Hour) -> Text { "{hour.floor_mod(day).zero_pad(2)}:00" }

pub fn moment_text(hour: Hour) -> Text {
  "day {day_number(hour)}, {weekdays[hour.floor_div(day).floor_mod(7)]} {time_text(hour)}"
}

pub fn span_text(hours: Int) -> Text {
  whole_days = (hours / day).with_noun("day", "days")
  rest = (hours % day).with_noun("hour", "hours")
  if hours < day { rest } else if hours % day == 0 { whole_days } else { "{whole_days} {rest}" }
}
