import ../rules/clock { day, time_text }

// The choices in a select for a time of day.
pub view HourOptions() {
  for hour in 0..day { <option value="{hour}">{time_text(hour)}</option> }
}
