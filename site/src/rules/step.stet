// What a card on the canvas can do.
import json { Json }
import ./clock { Hour, HourOfDay, day, next_time_of_day, span_text }
import ./crowd { history_days }
import ./member { Membership }

pub const hue_count = 6

pub const max_times = 50
pub const max_span_days = 60
pub const max_entries = 10
pub const max_rest_days = 30

pub type Title = Text where not it.is_blank()
pub type Days = Int where 1 <= it <= history_days
pub type Times = Int where 1 <= it <= max_times
pub type Hours = Int where 1 <= it <= max_span_days * day
pub type MostEntries = Int where 1 <= it <= max_entries
pub type RestDays = Int where 1 <= it <= max_rest_days
pub type Hue = Int where 0 <= it < hue_count

pub type Event = joins | goes_idle(Days) | nears_renewal(Days) | logs_workout(Times)

pub type Question =
  | worked_out(times: Times, days: Days)
  | heard_from_others(Days)
  | has_membership(Membership)
  | entered_before

// A campaign is a trigger, together with whatever is wired after it.
pub data Trigger is Json {
  name: Title,
  hue: Hue,
  event: Event,
  ends_on_workout: Bool = false,
  most_entries: MostEntries = 1,
  rest_days: RestDays = 7,
}

// A message with a `send_at` isn't due until that time of day comes round. One that has been held
// for `patience` hours since it came due, and still can't go, is dropped.
pub data Message is Json { subject: Title, patience: Hours = 2 * day, send_at: HourOfDay? = none }

pub type Step = trigger(Trigger) | wait(Hours) | condition(Question) | message(Message)

pub Event is Json
pub Question is Json
pub Step is Json

pub table Kind | label: Str {
  trigger      | "Trigger"
  wait         | "Wait"
  condition    | "Condition"
  message      | "Message"
}

pub fn Step.kind(self) -> Kind {
  match self {
    :trigger(_) => :trigger
    :wait(_) => :wait
    :condition(_) => :condition
    :message(_) => :message
  }
}

pub fn Step.title(self) -> Text {
  match self {
    :trigger(trigger) => trigger.name
    :wait(hours) => "Wait {span_text(hours)}"
    :condition(question) => question.title()
    :message(message) => message.subject
  }
}

// When the message comes due, if it can't go before `earliest`.
pub fn Message.due_from(self, earliest: Hour) -> Hour {
  if @send_at is some(time) { next_time_of_day(time, earliest) } else { earliest }
}

// Joining and renewing happen only once.
pub fn Event.can_recur(self) -> Bool { self is :goes_idle(_) | :logs_workout(_) }

pub fn Trigger.repeats(self) -> Bool { @event.can_recur() and @most_entries > 1 }

// An event that can't recur has no settings for repeating, so they go back to their first values.
pub fn Trigger.with_event(self, event: Event) -> Trigger {
  if event.can_recur() { return Trigger { ..self, event } }
  Trigger { name: @name, hue: @hue, event, ends_on_workout: @ends_on_workout }
}

pub fn Trigger.repeat_text(self) -> Text { "Up to {@most_entries} times, {@rest_days}-day rest" }

pub fn Event.title(self) -> Text {
  match self {
    :joins => "A new member joins"
    :goes_idle(days) => "No workout for {span_text(days * day)}"
    :nears_renewal(days) => "Renews within {span_text(days * day)}"
    :logs_workout(times) => "Logs {times.with_noun("workout", "workouts")}"
  }
}

fn Question.title(self) -> Text {
  match self {
    :worked_out(1, days) => "Worked out in the last {recent_text(days)}?"
    :worked_out(times, days) => "{times} workouts in the last {recent_text(days)}?"
    :heard_from_others(days) => "Other messages in the last {recent_text(days)}?"
    :has_membership(membership) => "Joined on the {membership.label.lower_ascii()}?"
    :entered_before => "Entered this campaign before?"
  }
}

fn recent_text(days: Days) -> Text {
  if days == 1 { "day" } else { "{days} days" }
}
