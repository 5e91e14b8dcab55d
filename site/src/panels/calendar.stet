// Draws a member's diary.
import icons { Icon }
import ../looks { tone }
import ../rules/clock { weekdays }
import ../rules/diary { Day }
import ../rules/mailbox { Rank }
import ../state/run

pub view Calendar(days: [Day]) {
  <div class="calendar" role="img" aria-label="A calendar of workouts and messages">
    for weekday in weekdays { <small>{weekday}</small> }
    for day in days {
      <span class="day shade-{day.shade.name}">
        <small>"{day.number}"</small>
        if day.has_workout { <Icon name={icons.dumbbell}/> }
        <Marks day={day}/>
      </span>
    }
  </div>
  <p class="hint legend tone-none" aria-hidden="true">
    <span><Icon name={icons.dumbbell}/>"Workout"</span>
    <span><i class="sent"></i>"Message"</span>
    <span><i class="dropped"></i>"Dropped"</span>
    <span><span class="swatch shade-unsubscribed"></span>"Unsubscribed"</span>
  </p>
}

// The same days in one line, for a row of a table.
pub view Strip(days: [Day]) {
  <div class="strip" aria-hidden="true">
    for day in days {
      <span class="shade-{day.shade.name}" class.workout={day.has_workout}><Marks day={day}/></span>
    }
  </div>
}

view Marks(day: Day) {
  for position, rank in day.sent key position { <i class="sent {tone_of(rank)}"></i> }
  for position, rank in day.dropped key position { <i class="dropped {tone_of(rank)}"></i> }
}

fn tone_of(rank: Rank) -> HtmlName { tone(run.report.campaigns[rank].trigger.hue) }
