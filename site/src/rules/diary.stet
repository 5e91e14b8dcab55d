// A member's story, day by day.
import ./clock { day, day_number, run_days }
import ./mailbox { Rank }
import ./story { Story }
import ./verdict { Verdict }

// A day is `outside` if the member hadn't joined, or the run hasn't got there yet.
pub type Shade = plain | outside | unsubscribed | burst | silence

pub data Day {
  key number: Int,
  shade: Shade,
  has_workout: Bool,
  sent: List<Rank>,
  dropped: List<Rank>,
}

pub fn days(story: Story, verdict: Verdict) -> List<Day> {
  List.filled_by(run_days, index => {
    number = index + 1
    Day {
      number,
      shade: shade_of(number, story, verdict),
      has_workout: story.member.workouts.any(
        hour => hour < story.until and day_number(hour) == number
      ),
      sent: story.mailbox.sent.filter(it => day_number(it.at) == number).map(it => it.letter.rank),
      dropped: story.mailbox.dropped
        .filter(it => day_number(it.at) == number)
        .map(it => it.letter.rank),
    }
  })
}

fn shade_of(number: Int, story: Story, verdict: Verdict) -> Shade {
  (start, end) = ((number - 1) * day, number * day)
  if end <= story.member.joined_at or start >= story.until { return :outside }

  is_in_burst = verdict.burst.any(it => it.at < end) and verdict.burst.any(it => it.at >= start)
  if verdict.mood.is_pestered() and is_in_burst { return :burst }

  is_silent = verdict.silence.from <= start and end <= verdict.silence.to
  if verdict.mood.is_forgotten() and is_silent { return :silence }

  if story.member.is_subscribed(start) { :plain } else { :unsubscribed }
}
