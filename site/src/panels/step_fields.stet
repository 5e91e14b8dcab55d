// The fields for each kind of card. Each change is sent on as a whole new step.
import widgets/toasts
import ../rules/clock { day, time_text }
import ../rules/member { Membership }
import ../rules/step {
  Days, Event, Hours, Message, MostEntries, Question, RestDays, Step, Times, Title, Trigger,
}

table EventKind | label: Str                | usual: Event {
  joins         | "Joins"                   | :joins
  goes_idle     | "Stops working out"       | :goes_idle(7)
  nears_renewal | "Is about to renew"       | :nears_renewal(7)
  logs_workout  | "Reaches a workout count" | :logs_workout(10)
}

table event_kind(event: Event) -> EventKind {
  :joins            => :joins
  :goes_idle(_)     => :goes_idle
  :nears_renewal(_) => :nears_renewal
  :logs_workout(_)  => :logs_workout
}

table QuestionKind  | label: Str                      | usual: Question {
  worked_out        | "Recent workouts"               | :worked_out(1, 7)
  heard_from_others | "Other campaigns' messages"     | :heard_from_others(3)
  has_membership    | "Membership"                    | :has_membership(:trial)
  entered_before    | "Entered this campaign before?" | :entered_before
}

table question_kind(question: Question) -> QuestionKind {
  :worked_out(_, _)     => :worked_out
  :heard_from_others(_) => :heard_from_others
  :has_membership(_)    => :has_membership
  :entered_before       => :entered_before
}

table Unit | size: Int {
  hours    | 1
  days     | day
}

pub view StepFields(step: Step, on.set: Step) {
  match step {
    :trigger(trigger) => <TriggerFields trigger={trigger} on.set={on.set(:trigger(value))}/>
    :wait(hours) => <SpanField label="Wait for" hours={hours} on.set={on.set(:wait(value))}/>
    :condition(question) => <QuestionFields question={question} on.set={on.set(:condition(value))}/>
    :message(message) => <MessageFields message={message} on.set={on.set(:message(value))}/>
  }
}

view TriggerFields(trigger: Trigger, on.set: Trigger) {
  fn set_event(chosen: Event) { on.set(trigger.with_event(chosen)) }

  <TitleField
    label="Campaign name"
    title={trigger.name}
    on.set={on.set(Trigger { ..trigger, name: value })}
  />
  <label>
    "Starts when a member"
    <select value={event_kind(trigger.event)} on.change={set_event(value.usual)}>
      for kind in EventKind.all { <option value={kind.name}>{kind.label}</option> }
    </select>
  </label>
  match trigger.event {
    :joins => {}
    :goes_idle(days) => <DaysField
      label="Days without a workout"
      days={days}
      on.set={set_event(:goes_idle(value))}
    />
    :nears_renewal(days) => <DaysField
      label="Days before renewal"
      days={days}
      on.set={set_event(:nears_renewal(value))}
    />
    :logs_workout(times) => <TimesField
      label="Workouts since day 1"
      times={times}
      on.set={set_event(:logs_workout(value))}
    />
  }
  <label>
    <input
      type="checkbox"
      checked={trigger.ends_on_workout}
      on.change={on.set(Trigger { ..trigger, ends_on_workout: checked })}
    />
    "Remove them once they work out"
  </label>
  if trigger.event.can_recur() {
    <RepeatFields trigger={trigger} on.set={on.set(value)}/>
  } else {
    <p class="hint">"This happens once, so a member enters only once."</p>
  }
}

view RepeatFields(trigger: Trigger, on.set: Trigger) {
  fn submit_most(number: Int) {
    most_entries = MostEntries.of(number) else return refuse(step.most_entries_advice)
    on.set(Trigger { ..trigger, most_entries })
  }

  fn submit_rest(number: Int) {
    rest_days = RestDays.of(number) else return refuse(step.rest_advice)
    on.set(Trigger { ..trigger, rest_days })
  }

  <div class="pair">
    <NumberField
      label="Most entries"
      number={trigger.most_entries}
      advice={step.most_entries_advice}
      on.set={submit_most(value)}
    />
    <NumberField
      label="Days of rest"
      number={trigger.rest_days}
      advice={step.rest_advice}
      on.set={submit_rest(value)}
    />
  </div>
  <p class="hint">
    "A member with entries left enters again once they've rested since leaving, and have "
    if trigger.event is :goes_idle(_) {
      "worked out and stopped again."
    } else {
      "logged that many more."
    }
  </p>
}

view QuestionFields(question: Question, on.set: Question) {
  <label>
    "Ask about"
    <select value={question_kind(question)} on.change={on.set(value.usual)}>
      for kind in QuestionKind.all { <option value={kind.name}>{kind.label}</option> }
    </select>
  </label>
  match question {
    :worked_out(times, days) => {
      <TimesField
        label="At least this many"
        times={times}
        on.set={on.set(:worked_out(value, days))}
      />
      <DaysField label="Days to look back" days={days} on.set={on.set(:worked_out(times, value))}/>
    }
    :heard_from_others(days) => <DaysField
      label="Days to look back"
      days={days}
      on.set={on.set(:heard_from_others(value))}
    />
    :has_membership(membership) => {
      <label>
        "Joined on the"
        <select value={membership} on.change={on.set(:has_membership(value))}>
          for choice in Membership.all { <option value={choice.name}>{choice.label}</option> }
        </select>
      </label>
    }
    :entered_before => <p class="hint">
      "It's Yes from a member's second entry on, in the campaign that brought them here."
    </p>
  }
}

view MessageFields(message: Message, on.set: Message) {
  <TitleField
    label="Subject"
    title={message.subject}
    on.set={on.set(Message { ..message, subject: value })}
  />
  <label>
    "Send at"
    <select value={message.send_at} on.change={on.set(Message { ..message, send_at: value })}>
      <option value="">"Any time"</option>
      for time in 0..24 { <option value="{time}">{time_text(time)}</option> }
    </select>
  </label>
  if message.send_at is some(time) {
    <p class="hint">
      "It's due at the next {time_text(time)}. From then, quiet hours, the cap or a higher priority "
      "can still hold it."
    </p>
  }
  <SpanField
    label="Hold for at most"
    hours={message.patience}
    on.set={on.set(Message { ..message, patience: value })}
  />
  <p class="hint">"A member stays on this card until the message is sent or dropped."</p>
}

view TitleField(label: Str, title: Title, on.set: Title) {
  live shown: Text = title

  fn submit(typed: Text) {
    if Title.of(typed) is some(chosen) { on.set(chosen) } else { refuse(step.title_advice) }
  }

  <label>{label} <input maxlength="60" value={@shown} on.change={submit(value)}/></label>
}

view DaysField(label: Str, days: Days, on.set: Days) {
  fn submit(number: Int) {
    if Days.of(number) is some(chosen) { on.set(chosen) } else { refuse(step.days_advice) }
  }

  <NumberField label={label} number={days} advice={step.days_advice} on.set={submit(value)}/>
}

view TimesField(label: Str, times: Times, on.set: Times) {
  fn submit(number: Int) {
    if Times.of(number) is some(chosen) { on.set(chosen) } else { refuse(step.times_advice) }
  }

  <NumberField label={label} number={times} advice={step.times_advice} on.set={submit(value)}/>
}

view SpanField(label: Str, hours: Hours, on.set: Hours) {
  live unit: Unit = if hours % day == 0 { :days } else { :hours }
  live amount: Int = hours / @unit.size

  fn set_span(count: Int, of: Unit) {
    if count.checked_mul(of.size) is some(total) and Hours.of(total) is some(span) {
      on.set(span)
    } else {
      refuse(step.hours_advice)
    }
  }

  <div class="pair">
    <NumberField
      label={label}
      number={@amount}
      advice={step.hours_advice}
      on.set={set_span(value, @unit)}
    />
    <label>
      "Unit"
      <select value={@unit} on.change={set_span(@amount, value)}>
        for choice in Unit.all { <option value={choice.name}>{choice.name}</option> }
      </select>
    </label>
  </div>
}

// The field holds text and has no limits of its own, or else Stet or the browser would refuse a
// number first, in words that don't give the range.
view NumberField(label: Str, number: Int, advice: Str, on.set: Int) {
  live shown: Text = "{number}"

  fn submit(typed: Str) {
    if typed.to_int() is some(whole) { on.set(whole) } else { refuse(advice) }
  }

  <label>{label} <input type="number" step="any" value={@shown} on.change={submit(value)}/></label>
}

fn refuse(advice: Str) { toasts.show(advice, kind: :warning) }
