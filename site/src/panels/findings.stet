// The headline figures of a run, and their most common causes.
import ../looks { MoodIcon }
import ../rules/report { Report }
import ../rules/verdict { Mood, Tolerance, burst_days }
import ../rules/wording { list_text }
import ../state/design
import ../state/run

pub view Findings() {
  <Pestered/>
  <Forgotten/>
  <section>
    <dl>
      <Total label="Sent" count={run.totals.sent} earlier={run.earlier_totals?.sent}/>
      <Total label="Delayed" count={run.totals.delayed} earlier={run.earlier_totals?.delayed}/>
      <Total label="Dropped" count={run.totals.dropped} earlier={run.earlier_totals?.dropped}/>
    </dl>
    if run.earlier_totals is some(earlier) and earlier != run.totals {
      <p class="hint">"A + or − compares with before your last change."</p>
    }
  </section>
}

view Pestered() {
  <Finding
    mood={:pestered}
    count={run.totals.pestered}
    earlier={run.earlier_totals?.pestered}
    cause={pestering_cause(run.report)}
  >
    <select
      aria-label="What counts as pestered"
      value={run.tolerance.burst_size}
      on.change={run.set_tolerance(Tolerance { ..run.tolerance, burst_size: value })}
    >
      for size in 2..=8 {
        <option value="{size}">"{size} or more messages in {burst_days} days"</option>
      }
    </select>
  </Finding>
}

view Forgotten() {
  <Finding
    mood={:forgotten}
    count={run.totals.forgotten}
    earlier={run.earlier_totals?.forgotten}
    cause={silence_cause(run.report)}
  >
    <select
      aria-label="What counts as forgotten"
      value={run.tolerance.silent_days}
      on.change={run.set_tolerance(Tolerance { ..run.tolerance, silent_days: value })}
    >
      for days in 7..=42 by 7 {
        <option value="{days}">"No workout or message for {days} days"</option>
      }
    </select>
  </Finding>
}

view Finding(mood: Mood, count: Int, earlier: Int?, cause: Str, children: view()) {
  <section id={mood.name} class="mood-{mood.name}">
    <div class="headline">
      <MoodIcon mood={mood}/>
      <h2><b>"{count}"</b>" {mood.name}"</h2>
      <Change count={count} earlier={earlier}/>
    </div>
    children()
    <p class="hint">{cause}</p>
  </section>
}

view Total(label: Str, count: Int, earlier: Int?) {
  <div>
    <dt>{label}</dt>
    <dd><b class="total">{count.with_commas()}</b><Change count={count} earlier={earlier}/></dd>
  </div>
}

view Change(count: Int, earlier: Int?) {
  change = count - (earlier else count)

  if change != 0 {
    <span class="change" class.fewer={change < 0}>
      if change < 0 { "−{(-change).with_commas()}" } else { "+{change.with_commas()}" }
    </span>
  }
}

fn pestering_cause(report: Report) -> Text {
  (ranks, count) = report.usual_collision() else return "Nobody has had that many."
  names = ranks.map(rank => report.campaigns[rank].trigger.name)
  if names.size == 1 { return "For {count} of them, that's {names[0]} by itself." }
  "For {count} of them, {list_text(names)} piled up."
}

fn silence_cause(report: Report) -> Text {
  (last_card, count) = report.usual_last_word() else return "Nobody has drifted off unnoticed."
  card = last_card else return "{count} of them had heard nothing at all by then."
  "For {count} of them, the silence came after “{design.current.card(card).step.title()}”."
}
