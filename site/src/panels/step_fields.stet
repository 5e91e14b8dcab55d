// The fields for each kind of card. Each change is sent on as a whole new step.
import ../rules/clock { time_text }
import ../rules/member { Membership }
import ../rules/step { Event, Message, Question, Step, Trigger }
import ./hour_options { HourOptions }
import ./typed_fields {
  NumberField, SpanField, TitleField, days_range, entries_range, rest_range, times_range,
}

table EventKind | label: Str                | usual: Event {
  joins         | "Joins"                   | :joins
  goes_idle     | "Stops working out"       | :goes_idle(7)
  nears_renewal | "Is about to renew"       | :nears_renewal(7)
  logs_workout  | "Reaches a workout count" | :logs_workout(10)
}

table event_kind(event: Event) -> EventKind {
  :joins            => :joins
  :goes_idle(_)     => :goes_idle
  :nears_renewal(_) => :nears_renewal
  :logs_workout(_)  => :logs_workout
}

table QuestionKind  | label: Str                      | usual: Question {
  worked_out        | "Recent workouts"               | :worked_out(1, 7)
  heard_from_others | "Other campaigns' messages"     | :heard_from_others(3)
  has_membership    | "Membership"                    | :has_membership(:trial)
  entered_before    | "Entered this campaign before?" | :entered_before
}

table question_kind(question: Question) -> QuestionKind {
  :worked_out(_, _)     => :worked_out
  :heard_from_others(_) => :heard_from_others
  :has_membership(_)    => :has_membership
  :entered_before       => :entered_before
}

pub view StepFields(step: Step, on.set: Step) {
  match step {
    :trigger(trigger) => <TriggerFields trigger={trigger} on.set={on.set(:trigger(value))}/>
    :wait(hours) => <SpanField label="Wait for" hours={hours} on.set={on.set(:wait(value))}/>
    :condition(question) => <QuestionFields question={question} on.set={on.set(:condition(value))}/>
    :message(message) => <MessageFields message={message} on.set={on.set(:message(value))}/>
  }
}

view TriggerFields(trigger: Trigger, on.set: Trigger) {
  fn set_event(chosen: Event) { on.set(trigger.with_event(chosen)) }

  <TitleField
    label="Campaign name"
    title={trigger.name}
    on.set={on.set(Trigger { ..trigger, name: value })}
  />
  <label>
    "Starts when a member"
    <select value={event_kind(trigger.event)} on.change={set_event(value.usual)}>
      for kind in EventKind.all { <option value={kind.name}>{kind.label}</option> }
    </select>
  </label>
  match trigger.event {
    :joins => {}
    :goes_idle(days) => <NumberField
      label="Days without a workout"
      number={days}
      range={days_range}
      on.set={set_event(:goes_idle(value))}
    />
    :nears_renewal(days) => <NumberField
      label="Days before renewal"
      number={days}
      range={days_range}
      on.set={set_event(:nears_renewal(value))}
    />
    :logs_workout(times) => <NumberField
      label="Workouts since day 1"
      number={times}
      range={times_range}
      on.set={set_event(:logs_workout(value))}
    />
  }
  <label>
    <input
      type="checkbox"
      checked={trigger.ends_on_workout}
      on.change={on.set(Trigger { ..trigger, ends_on_workout: checked })}
    />
    "Remove them once they work out"
  </label>
  if trigger.event.can_recur() {
    <RepeatFields trigger={trigger} on.set={on.set(value)}/>
  } else {
    <p class="hint">"This happens once, so a member enters only once."</p>
  }
}

view RepeatFields(trigger: Trigger, on.set: Trigger) {
  <div class="pair">
    <NumberField
      label="Most entries"
      number={trigger.most_entries}
      range={entries_range}
      on.set={on.set(Trigger { ..trigger, most_entries: value })}
    />
    <NumberField
      label="Days of rest"
      number={trigger.rest_days}
      range={rest_range}
      on.set={on.set(Trigger { ..trigger, rest_days: value })}
    />
  </div>
  <p class="hint">
    "A member with entries left enters again once they've rested since leaving, and have "
    if trigger.event is :goes_idle(_) {
      "worked out and stopped again."
    } else {
      "logged that many more."
    }
  </p>
}

view QuestionFields(question: Question, on.set: Question) {
  <label>
    "Ask about"
    <select value={question_kind(question)} on.change={on.set(value.usual)}>
      for kind in QuestionKind.all { <option value={kind.name}>{kind.label}</option> }
    </select>
  </label>
  match question {
    :worked_out(times, days) => {
      <NumberField
        label="At least this many"
        number={times}
        range={times_range}
        on.set={on.set(:worked_out(value, days))}
      />
      <NumberField
        label="Days to look back"
        number={days}
        range={days_range}
        on.set={on.set(:worked_out(times, value))}
      />
    }
    :heard_from_others(days) => <NumberField
      label="Days to look back"
      number={days}
      range={days_range}
      on.set={on.set(:heard_from_others(value))}
    />
    :has_membership(membership) => {
      <label>
        "Joined on the"
        <select value={membership} on.change={on.set(:has_membership(value))}>
          for choice in Membership.all { <option value={choice.name}>{choice.label}</option> }
        </select>
      </label>
    }
    :entered_before => <p class="hint">
      "It's Yes from a member's second entry on, in the campaign that brought them here."
    </p>
  }
}

view MessageFields(message: Message, on.set: Message) {
  <TitleField
    label="Subject"
    title={message.subject}
    on.set={on.set(Message { ..message, subject: value })}
  />
  <label>
    "Send at"
    <select value={message.send_at} on.change={on.set(Message { ..message, send_at: value })}>
      <option value="">"Any time"</option>
      <HourOptions/>
    </select>
  </label>
  if message.send_at is some(time) {
    <p class="hint">
      "It's due at the next {time_text(time)}. From then, quiet hours, the cap or a higher priority "
      "can still hold it."
    </p>
  }
  <SpanField
    label="Hold for at most"
    hours={message.patience}
    on.set={on.set(Message { ..message, patience: value })}
  />
  <p class="hint">"A member stays on this card until the message is sent or dropped."</p>
}
