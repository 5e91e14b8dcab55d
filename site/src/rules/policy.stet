// The limits that all the campaigns share.
import json { Json }
import ./clock { Hour, HourOfDay, day }

pub const max_cap = 14

pub type Cap = Int where 0 <= it <= max_cap

pub data Policy is Json { quiet_from: HourOfDay, quiet_until: HourOfDay, weekly_cap: Cap }

// Quiet hours may run past midnight. If they start and end at the same hour, there are none.
pub fn Policy.is_quiet(self, hour: Hour) -> Bool {
  // Going round the clock from the start of quiet hours, a quiet hour comes before their end.
  claim result == ((hour - @quiet_from).floor_mod(24) < (@quiet_until - @quiet_from).floor_mod(24))

  time = hour.floor_mod(day)
  if @quiet_from <= @quiet_until {
    @quiet_from <= time < @quiet_until
  } else {
    time >= @quiet_from or time < @quiet_until
  }
}
