// Each day's messages, with a slider that moves the whole page to that day.
import icons { Icon }
import ../looks { tone }
import ../rules/clock { run_days, run_weeks }
import ../state/run

pub view Timeline() {
  live sent_today = run.sent_by_day[run.shown_day - 1].sum()

  <div class="timeline">
    <button class="primary" on.click={run.play_or_pause()}>
      if run.is_playing {
        <Icon name={icons.pause}/>
        "Pause"
      } else {
        <Icon name={icons.play}/>
        if run.shown_day == run_days { "Replay" } else { "Play" }
      }
    </button>
    <p id="today">
      <b>"Day {run.shown_day} of {run_days}"</b>
      <span class="hint">"{@sent_today} sent that day"</span>
    </p>
    <div class="track">
      <Bars/>
      <div class="weeks" aria-hidden="true">
        for number in 1..=run_weeks { <span>"Week {number}"</span> }
      </div>
      <input
        type="range"
        aria-label="Day"
        min="1"
        max={run_days}
        value={run.shown_day}
        on.input={run.go_to(value)}
      />
    </div>
  </div>
}

view Bars() {
  live busiest = max(run.sent_by_day.map(counts => counts.sum()).max() else 0, 1)

  <div class="bars" aria-hidden="true">
    for index, counts in run.sent_by_day key index {
      <div
        class="bar"
        class.today={index + 1 == run.shown_day}
        class.faded={index >= run.shown_day}
      >
        for rank, count in counts key rank {
          <i
            class={tone(run.report.campaigns[rank].trigger.hue)}
            style.height="{100.0 * F64(count) / F64(@busiest)}%"
          ></i>
        }
      </div>
    }
  </div>
}
