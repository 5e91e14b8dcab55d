// Decides who was pestered and who was forgotten. A plan can keep every rule and still do both.
import json { Json }
import ./clock { Hour, day }
import ./mailbox { Sent }
import ./story { Story }

pub const burst_days = 3

pub type BurstSize = Int where 2 <= it <= 8
pub type SilentDays = Int where 7 <= it <= 42

pub data Tolerance is Json { burst_size: BurstSize = 3, silent_days: SilentDays = 21 }

pub table Mood | label: Str {
  pestered     | "Pestered"
  both         | "Pestered and forgotten"
  forgotten    | "Forgotten"
  fine         | "Fine"
  not_joined   | "Yet to join"
}

pub fn Mood.is_pestered(self) -> Bool { self is :pestered | :both }

pub fn Mood.is_forgotten(self) -> Bool { self is :forgotten | :both }

// A stretch in which a subscribed member neither worked out nor got a message.
pub data Silence { from: Hour, to: Hour }

pub fn Silence.hours(self) -> Int { @to - @from }

pub data Verdict { mood: Mood, burst: List<Sent>, silence: Silence }

pub fn judge(story: Story, tolerance: Tolerance) -> Verdict {
  burst = worst_burst(story.mailbox.sent)
  silence = longest_silence(story)
  mood = mood_for(
    story.member.joined_at < story.until,
    burst.size >= tolerance.burst_size,
    silence.hours() >= tolerance.silent_days * day,
  )

  Verdict { mood, burst, silence }
}

table mood_for(has_joined: Bool, is_pestered: Bool, is_forgotten: Bool) -> Mood {
  false | _     | _     => :not_joined
  true  | true  | true  => :both
  true  | true  | false => :pestered
  true  | false | true  => :forgotten
  true  | false | false => :fine
}

// The most messages that came within `burst_days`. Of equal bursts, it's the earliest.
fn worst_burst(sent: [Sent]) -> List<Sent> {
  var worst = List<Sent>()
  for start, first in sent {
    size = sent[start..].count(message => message.at - first.at < burst_days * day)
    if size > worst.size { worst = sent[start..start + size] }
  }

  worst
}

fn longest_silence(story: Story) -> Silence {
  start = max(story.member.joined_at, 0)
  end = min(story.until, story.member.unsubscribed_at else story.until)
  contacts = story.member.workouts + story.mailbox.sent.map(message => message.at) + [end]

  var longest = Silence { from: start, to: start }, previous = start
  for contact in contacts.filter(hour => start <= hour <= end).sorted() {
    if contact - previous > longest.hours() { longest = Silence { from: previous, to: contact } }
    previous = contact
  }

  longest
}
