// The crowd's run through the current plan.
import json { Json }
import storage
import ../rules/clock { day, run_days }
import ../rules/crowd
import ../rules/report { Report }
import ../rules/tally
import ../rules/verdict { Tolerance }
import ./design

const day_of_playback = 200ms

pub type DayNumber = Int where 1 <= it <= run_days

data Audience is Json { seed: u32 = 1, tolerance: Tolerance = Tolerance {} }

pub var shown_day: DayNumber = run_days
pub var is_playing = false

live audience = storage.slot("journeys.audience", Audience {})
live seed = @audience.value.seed
live members = crowd.invent(@seed)
live until = @shown_day * day
live whole_run = Report(design.logic, @members, @tolerance, run_days * day)

pub live tolerance = @audience.value.tolerance

pub live report = if @shown_day == run_days {
  @whole_run
} else {
  Report(design.logic, @members, @tolerance, @until)
}

pub live totals = @report.totals()
pub live sent_by_day = tally.sent_by_day(@whole_run.stories, @whole_run.campaigns.size)

// How the same members fared before the latest change to the plan.
pub live earlier_totals =
  design.earlier_logic.map(earlier => { Report(earlier, @members, @tolerance, @until).totals() })

task play {
  run while @is_playing

  while @shown_day < run_days {
    await sleep(day_of_playback)
    @shown_day += 1
  }

  @is_playing = false
}

pub fn play_or_pause() {
  if @shown_day == run_days { @shown_day = 1 }
  @is_playing = not @is_playing
}

pub fn go_to(number: DayNumber) {
  @is_playing = false
  @shown_day = number
}

pub fn invent_new_members() { @audience.change(it => it.seed = it.seed +% 1) }

pub fn set_tolerance(chosen: Tolerance) { @audience.change(it => it.tolerance = chosen) }
