// The fields that the marketer types in. Each refuses what doesn't fit its type, and says why.
import widgets/toasts
import ../rules/clock { day }
import ../rules/crowd { history_days }
import ../rules/step {
  Days, Hours, MostEntries, RestDays, Times, Title, max_entries, max_rest_days, max_span_days,
  max_times,
}

// The numbers that a type allows. `fit` gives none for any other, and then the marketer is told the
// `advice`.
pub data Range<T> { fit: fn(Int) -> T?, advice: Text }

pub const days_range = Range { fit: fit_days, advice: "Choose from 1 to {history_days} days." }
pub const times_range = Range { fit: fit_times, advice: "Choose a number from 1 to {max_times}." }

const hours_range = Range { fit: fit_hours, advice: "Choose from 1 hour to {max_span_days} days." }

pub const entries_range = Range {
  fit: fit_entries,
  advice: "Choose from 1 to {max_entries} entries.",
}

pub const rest_range = Range { fit: fit_rest, advice: "Choose from 1 to {max_rest_days} days." }

fn fit_days(number: Int) -> Days? { Days.of(number) }
fn fit_times(number: Int) -> Times? { Times.of(number) }
fn fit_hours(number: Int) -> Hours? { Hours.of(number) }
fn fit_entries(number: Int) -> MostEntries? { MostEntries.of(number) }
fn fit_rest(number: Int) -> RestDays? { RestDays.of(number) }

table Unit | size: Int {
  hours    | 1
  days     | day
}

pub view TitleField(label: Str, title: Title, on.set: Title) {
  live shown: Text = title

  fn submit(typed: Text) {
    if Title.of(typed) is some(chosen) { on.set(chosen) } else { refuse("Give it a name.") }
  }

  <label>{label} <input maxlength="60" value={@shown} on.change={submit(value)}/></label>
}

// What's typed is multiplied by `scale`. The field holds text and has no limits of its own, or else
// Stet or the browser would refuse a number first, in words that don't give the range.
pub view NumberField<T: Copy + Owned>(
  label: Str,
  number: Int,
  range: Range<T>,
  scale: Int = 1,
  on.set: T,
) {
  live shown: Text = "{number}"

  fn submit(typed: Str) {
    if fit_or_refuse(typed.to_int()?.checked_mul(scale), range) is some(fitting) { on.set(fitting) }
  }

  <label>{label} <input type="number" step="any" value={@shown} on.change={submit(value)}/></label>
}

pub view SpanField(label: Str, hours: Hours, on.set: Hours) {
  live unit: Unit = if hours % day == 0 { :days } else { :hours }
  live amount: Int = hours / @unit.size

  fn set_unit(chosen: Unit) {
    if fit_or_refuse(@amount * chosen.size, hours_range) is some(span) { on.set(span) }
  }

  <div class="pair">
    <NumberField
      label={label}
      number={@amount}
      scale={@unit.size}
      range={hours_range}
      on.set={on.set(value)}
    />
    <label>
      "Unit"
      <select value={@unit} on.change={set_unit(value)}>
        for choice in Unit.all { <option value={choice.name}>{choice.name}</option> }
      </select>
    </label>
  </div>
}

fn fit_or_refuse<T: Copy + Owned>(number: Int?, range: Range<T>) -> T? {
  if number is some(whole) and range.fit(whole) is some(fitting) { return fitting }
  refuse(range.advice)
  none
}

fn refuse(advice: Str) { toasts.show(advice, kind: :warning) }
