// A member's history is fixed before the run begins, so no message changes what they do.
import json { Json }
import ./clock { Hour }

pub table Habit | label: Str {
  regular       | "Regular"
  weekender     | "Weekends only"
  on_and_off    | "On and off"
  fading        | "Loses interest"
  never_started | "Never starts"
}

pub table Membership | label: Str {
  trial              | "Two-week trial"
  quarterly          | "Quarterly plan"
  annual             | "Annual plan"
}

pub Membership is Json

pub data Member {
  name: Text,
  habit: Habit,
  membership: Membership,
  joined_at: Hour,
  renews_at: Hour,       // This is the first renewal after the launch.
  workouts: List<Hour>,  // The earliest is first.
  unsubscribed_at: Hour? = none,
}

// The workouts are in order, and none is from before the member joined.
pub spec fn Member.has_orderly_history(self) -> Bool {
  every later, workout in @workouts {
    @joined_at <= workout and every earlier in 0..later { @workouts[earlier] <= workout }
  }
}

pub spec fn Member.is_idle_for(self, hours: Int, now: Int) -> Bool {
  @joined_at <= now - hours and every workout in @workouts { not (now - hours < workout <= now) }
}

// The first hour, from `start` on, at which the member has gone this long without working out.
pub fn Member.first_idle_for(self, hours: Int, start: Hour = 0) -> Hour {
  claim result >= start
  claim if @has_orderly_history() and hours > 0 {
    @is_idle_for(hours, result) and every hour in start..result { not @is_idle_for(hours, hour) }
  }

  var active_at = @joined_at
  for workout in @workouts {
    if workout > max(active_at + hours, start) { break }
    active_at = workout
  }

  max(active_at + hours, start)
}

// The hour by which the member has logged this many workouts since the hour `after`.
pub fn Member.nth_workout(self, times: Size, after: Hour) -> Hour? {
  claim if @has_orderly_history() and times > 0 {
    every hour: Int {
      (@workouts.count(workout => after < workout <= hour) >= times)
        == (result is some(at) and at <= hour)
    }
  } by {
    counts_up_in_order(@workouts, times, after)
  }

  @workouts.filter(workout => workout > after).get(times - 1)
}

pub fn Member.next_workout(self, after: Hour) -> Hour? {
  @workouts.first_where(workout => workout > after)
}

pub fn Member.workouts_in_last(self, hours: Int, now: Hour) -> Size {
  @workouts.count(workout => now - hours < workout <= now)
}

pub fn Member.is_subscribed(self, now: Hour) -> Bool {
  cutoff = @unsubscribed_at else return true
  now < cutoff
}

proof fn counts_up_in_order(workouts: [Hour], times: Int, after: Hour) {
  require times > 0
  require every later in 0..workouts.size {
    every earlier in 0..later { workouts[earlier] <= workouts[later] }
  }

  claim every hour: Int {
    (workouts.count(workout => after < workout <= hour) >= times)
      == (workouts.filter(workout => workout > after).get(times - 1) is some(at) and at <= hour)
  }

  last = workouts.last() else return
  counts_up_in_order(workouts[..workouts.size - 1], times, after)
  prove every hour: Int {
    if last <= hour {
      workouts.count(workout => after < workout <= hour)
        == workouts.filter(workout => workout > after).size
    }
  }
}
