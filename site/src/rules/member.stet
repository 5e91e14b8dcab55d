// A member's history is fixed before the run begins, so no message changes what they do.
import json { Json }
import ./clock { Hour }

pub table Habit | label: Str {
  regular       | "Regular"
  weekender     | "Weekends only"
  on_and_off    | "On and off"
  fading        | "Loses interest"
  never_started | "Never starts"
}

pub table Membership | label: Str {
  trial              | "Two-week trial"
  quarterly          | "Quarterly plan"
  annual             | "Annual plan"
}

pub Membership is Json

pub data Member {
  name: Text,
  habit: Habit,
  membership: Membership,
  joined_at: Hour,
  renews_at: Hour,       // This is the first renewal after the launch.
  workouts: List<Hour>,  // The earliest is first.
  unsubscribed_at: Hour? = none,
}

// The workouts are in order, and none is from before the member joined.
pub spec fn Member.has_orderly_history(self) -> Bool {
  every later, workout in @workouts {
    @joined_at <= workout and every earlier in 0..later { @workouts[earlier] <= workout }
  }
}

// The first hour of the run at which the member has gone this long without working out.
pub fn Member.first_idle_for(self, hours: Int) -> Hour {
  var active_at = @joined_at
  for workout in @workouts {
    if workout > max(active_at + hours, 0) { break }
    active_at = workout
  }

  max(active_at + hours, 0)
}

pub fn Member.next_workout(self, after: Hour) -> Hour? {
  @workouts.first_where(workout => workout > after)
}

pub fn Member.workouts_in_last(self, hours: Int, now: Hour) -> Size {
  @workouts.count(workout => now - hours < workout <= now)
}

pub fn Member.is_subscribed(self, now: Hour) -> Bool {
  cutoff = @unsubscribed_at else return true
  now < cutoff
}
