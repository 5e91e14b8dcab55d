// One member's inbox, with what became of each message and each entry.
import avatar { Avatar }
import icons { Icon }
import ../looks { IconButton, MoodIcon, tone }
import ../rules/clock { day, day_number, moment_text, span_text }
import ../rules/diary
import ../rules/entry { Entry }
import ../rules/inbox { Line }
import ../rules/step { Trigger }
import ../rules/story { Story }
import ../rules/verdict { Verdict }
import ../rules/wording { entry_name }
import ../state/design
import ../state/run
import ../state/selection
import ./calendar { Calendar }

pub view InboxPanel(index: Size) {
  live story = run.report.stories[index]
  live verdict = run.report.verdicts[index]

  <section>
    <Browse index={index}/>
    <div class="who">
      <Avatar name={@story.member.name}/>
      <div>
        <h2>{@story.member.name}</h2>
        <p class="hint">{biography(@story)}</p>
      </div>
    </div>
    <p class="verdict mood-{@verdict.mood.name}">
      <MoodIcon mood={@verdict.mood}/>
      <span>{summary(@verdict)}</span>
    </p>
    <Calendar days={diary.days(@story, @verdict)}/>
  </section>
  <Inbox story={@story}/>
  <Campaigns story={@story}/>
}

// Goes back to the crowd, or on through the members who are in the same mood.
view Browse(index: Size) {
  live peers = run.report.members_who_are(run.report.verdicts[index].mood)
  live position = @peers.find(index) else 0

  fn move_by(offset: Int) {
    selection.open_inbox(@peers[(@position + offset).floor_mod(@peers.size)])
  }

  <nav aria-label="Inboxes">
    <button
      class="ghost small"
      autofocus
      on.click={
        selection.close_inbox()
        Window.focus("face-{index}")
      }
    >
      <Icon name={icons.arrow_left}/>
      "Everyone"
    </button>
    <span class="hint">"{@position + 1} of {@peers.size}"</span>
    <IconButton label="Previous member" on.click={move_by(-1)}>
      <Icon name={icons.chevron_left}/>
    </IconButton>
    <IconButton label="Next member" on.click={move_by(1)}>
      <Icon name={icons.chevron_right}/>
    </IconButton>
  </nav>
}

view Inbox(story: Story) {
  live lines = inbox.lines(story.mailbox, design.logic)

  <section>
    <h2>"Inbox"</h2>
    if @lines.is_empty() {
      <p class="hint">"No campaign has tried to write to this member."</p>
    }
    <ol>
      for position, line in @lines key position { <InboxLine line={line} story={story}/> }
    </ol>
  </section>
}

view InboxLine(line: Line, story: Story) {
  sender = run.report.campaigns[line.letter.rank].trigger

  <li class="letter {tone(sender.hue)} fate-{line.fate.name}">
    <strong>{design.current.card(line.letter.card).step.title()}</strong>
    <span class="fate">{line.fate.label}</span>
    <small>
      <b>{entry_name(sender.name, line.letter.entry_index)}</b>
      if line.fate == :held { " · due " } else { " · " }{shown_time(line)}
    </small>
    for position, reason in line.reasons(story.mailbox, run.report.campaigns) key position {
      <p class="reason">{reason}</p>
    }
  </li>
}

view Campaigns(story: Story) {
  if story.entries_by_rank.is_empty() { return }
  <section>
    <h2>"Campaigns"</h2>
    <ul class="entries">
      for rank, campaign in run.report.campaigns {
        <Entries trigger={campaign.trigger} entries={story.entries_by_rank[rank]} story={story}/>
      }
    </ul>
  </section>
}

view Entries(trigger: Trigger, entries: [Entry], story: Story) {
  if entries.is_empty() {
    <li class={tone(trigger.hue)}><b>"{trigger.name}: "</b>"hasn't entered."</li>
  }
  for index, entry in entries key index {
    <li class={tone(trigger.hue)}>
      <b>"{entry_name(trigger.name, index)}: "</b>
      {progress(entry)}
      if index == entries.size - 1 and outlook(entry, trigger, story) is some(text) { " {text}" }
    </li>
  }
}

fn shown_time(line: Line) -> Text {
  moment_text(if line.fate == :held { line.letter.due } else { line.at })
}

fn biography(story: Story) -> Text {
  member = story.member
  var facts: List<Text> = [member.habit.label, member.membership.label]
  if 0 <= member.joined_at < story.until {
    facts.push("Joined on day {day_number(member.joined_at)}")
  }

  if member.unsubscribed_at is some(hour) and hour < story.until {
    facts.push("Unsubscribed on day {day_number(hour)}")
  }

  facts.join(" · ")
}

fn summary(verdict: Verdict) -> Text {
  match verdict.mood {
    :pestered => burst_text(verdict)
    :forgotten => silence_text(verdict)
    :both => "{burst_text(verdict)} {silence_text(verdict)}"
    :fine => "Neither pestered nor forgotten."
    :not_joined => "Hasn't joined yet."
  }
}

fn burst_text(verdict: Verdict) -> Text {
  burst = verdict.burst
  "Pestered with {burst.size} messages in {span_text(burst[burst.size - 1].at - burst[0].at)}."
}

fn silence_text(verdict: Verdict) -> Text {
  "Forgotten for {verdict.silence.hours() / day} days, from day {day_number(verdict.silence.from)}."
}

fn progress(entry: Entry) -> Text {
  entered = "entered on day {day_number(entry.entered_at)}"
  ended_at = entry.ended_at
    else return "{entered}, and is waiting at “{design.current.card(entry.card).step.title()}”."

  ended = "on day {day_number(ended_at)}"
  if entry.status == :finished { return "{entered}, and finished {ended}." }
  cause = if entry.exit?.reason == :worked_out { "working out" } else { "unsubscribing" }
  "{entered}, and was removed {ended} after {cause}."
}

// What keeps a subscribed member out of a campaign that repeats, as of the story's last hour.
fn outlook(latest: Entry, trigger: Trigger, story: Story) -> Text? {
  now = story.until - 1
  if not trigger.repeats() or not story.member.is_subscribed(now) { return none }

  rested_at = try latest.rest_ends_at(trigger)
  if not latest.leaves_an_entry(trigger) {
    return "They've used all {trigger.most_entries} entries."
  }

  if now < rested_at { "They're resting until {moment_text(rested_at)}." } else { none }
}
