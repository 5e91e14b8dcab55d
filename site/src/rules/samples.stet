// The plans that come with the page.
import ./clock { day }
import ./layout
import ./plan { Card, Plan }
import ./policy { Policy }
import ./step { Days, Event, Hue, Message, Question, Title, Trigger }

const usual_policy = Policy { quiet_from: 21, quiet_until: 8, weekly_cap: 4 }

pub table Sample | label: Str {
  alone          | "Designed alone"
  together       | "Designed together"
  blank          | "Empty canvas"
}

pub fn Sample.plan(self) -> Plan {
  cards: List<Card> = match self {
    :alone => welcome() + hasty_comeback() + renewal()
    :together => renewal() + welcome() + patient_comeback()
    :blank => []
  }

  var plan = Plan { cards, policy: usual_policy }
  layout.tidy(edit plan)
  plan
}

fn welcome() -> List<Card> {
  [
    trigger(1, "Welcome", 0, :joins, next: 2),
    message(2, "Welcome aboard!", next: 3),
    wait(3, 2, next: 4),
    condition(4, :worked_out(1, 2), yes: 5, no: 6),
    message(5, "Nice first workout", next: 7),
    message(6, "Start with 10 minutes", next: 7),
    wait(7, 3, next: 8),
    message(8, "Meet your coaches"),
  ]
}

fn hasty_comeback() -> List<Card> {
  [
    trigger(11, "Comeback", 1, :goes_idle(4), ends_on_workout: true, next: 12),
    message(12, "We miss you", next: 13),
    wait(13, 2, next: 14),
    message(14, "Save your streak", next: 15),
    wait(15, 2, next: 16),
    message(16, "A free class, on us"),
  ]
}

// This one gives way when another campaign has just written, and spreads its messages over weeks.
fn patient_comeback() -> List<Card> {
  [
    trigger(11, "Comeback", 1, :goes_idle(10), ends_on_workout: true, next: 12),
    condition(12, :heard_from_others(3), yes: 14, no: 13),
    message(13, "We miss you", next: 14),
    wait(14, 14, next: 15),
    message(15, "A free class, on us", next: 16),
    wait(16, 18, next: 17),
    message(17, "Ready when you are"),
  ]
}

fn renewal() -> List<Card> {
  [
    trigger(21, "Renewal", 2, :nears_renewal(7), next: 22),
    message(22, "You renew next week", next: 23),
    wait(23, 4, next: 24),
    condition(24, :worked_out(1, 7), yes: 25, no: 26),
    message(25, "Look at your progress", next: 27),
    message(26, "20% off if you stay", next: 27),
    wait(27, 2, next: 28),
    message(28, "Last renewal reminder"),
  ]
}

fn trigger(
  id: Int,
  name: Title,
  hue: Hue,
  event: Event,
  ends_on_workout: Bool = false,
  next: Int? = none,
) -> Card {
  Card { id, step: :trigger(Trigger { name, hue, event, ends_on_workout }), next }
}

fn message(id: Int, subject: Title, next: Int? = none) -> Card {
  Card { id, step: :message(Message { subject }), next }
}

fn wait(id: Int, days: Days, next: Int? = none) -> Card {
  Card { id, step: :wait(days * day), next }
}

fn condition(id: Int, question: Question, yes: Int? = none, no: Int? = none) -> Card {
  Card { id, step: :condition(question), next: yes, otherwise: no }
}
