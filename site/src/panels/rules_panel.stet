// The campaigns' priorities, and the limits that they share.
import extra/sortable { Sortable }
import ../looks { tone }
import ../rules/clock { HourOfDay, time_text }
import ../rules/editing
import ../rules/plan { Campaign }
import ../rules/policy { max_cap }
import ../state/design
import ../state/run
import ./hour_options { HourOptions }

pub view RulesPanel() {
  <Priorities/>
  <QuietHours/>
  <WeeklyCap/>
  <Guide/>
}

view Priorities() {
  <section>
    <h2>"Priority"</h2>
    if run.report.campaigns.is_empty() {
      <p class="hint">"There are no campaigns yet. Each trigger that you add starts one."</p>
    } else {
      <p class="hint">"When messages compete, the higher campaign wins. Drag to reorder."</p>
    }
    <Sortable
      class="campaigns"
      label="Campaigns by priority"
      items={run.report.campaigns}
      id={campaign => campaign.id}
      name={campaign => campaign.trigger.name}
      on.move={design.change(it => editing.reorder(edit it, value))}
    >
      view row(campaign) { <CampaignRow campaign={campaign}/> }
    </Sortable>
  </section>
}

view CampaignRow(campaign: Campaign) {
  rank = run.report.campaigns.find_where(other => other.id == campaign.id) else return
  ledger = run.report.ledgers[rank]

  <div class="campaign {tone(campaign.trigger.hue)}">
    <h3>"{rank + 1}. {campaign.trigger.name}"</h3>
    <span class="entered">"{ledger.entered} entered"</span>
    if ledger.entry_count > ledger.entered {
      <span class="entry-count">"{ledger.entry_count.with_commas()} entries"</span>
    }
    <div class="shares" aria-hidden="true">
      <i class="waiting" style.flex-grow={ledger.waiting}></i>
      <i class="finished" style.flex-grow={ledger.finished}></i>
      <i class="removed" style.flex-grow={ledger.removed}></i>
    </div>
    <div class="ledger">
      <span class="waiting"><b>"{ledger.waiting}"</b>" waiting"</span>
      <span class="finished"><b>"{ledger.finished}"</b>" finished"</span>
      <span class="removed"><b>"{ledger.removed}"</b>" removed"</span>
    </div>
  </div>
}

view QuietHours() {
  live limits = design.current.policy

  <section>
    <h2>"Quiet hours"</h2>
    <div class="pair">
      <HourField
        label="From"
        hour={@limits.quiet_from}
        on.pick={design.change(it => it.policy.quiet_from = value)}
      />
      <HourField
        label="Until"
        hour={@limits.quiet_until}
        on.pick={design.change(it => it.policy.quiet_until = value)}
      />
    </div>
    <div class="hours" aria-hidden="true">
      for hour in 0..24 {
        <span class.quiet={@limits.is_quiet(hour)}>
          if hour % 6 == 0 { <small>{time_text(hour)}</small> }
        </span>
      }
    </div>
    if @limits.quiet_from == @limits.quiet_until { <p class="hint">"There are no quiet hours."</p> }
  </section>
}

view HourField(label: Str, hour: HourOfDay, on.pick: HourOfDay) {
  <label>
    {label}
    <select value={hour} on.change={on.pick(value)}><HourOptions/></select>
  </label>
}

view WeeklyCap() {
  live cap = design.current.policy.weekly_cap

  <section>
    <h2>"Weekly cap"</h2>
    <select
      aria-label="Weekly cap"
      value={@cap}
      on.change={design.change(it => it.policy.weekly_cap = value)}
    >
      for choice in 0..=max_cap {
        <option value="{choice}">"{choice.with_noun("message", "messages")} in any 7 days"</option>
      }
    </select>
  </section>
}

view Guide() {
  <section>
    <h2>"Can you get pestered, forgotten and dropped all down to zero?"</h2>
    <p class="hint"><b>"Click a card"</b>" to change it. Short waits are a good place to start."</p>
    <p class="hint">
      <b>"Drag from the dot"</b>" beneath a card to wire it to another, or to a new one."
    </p>
    <p class="hint">
      <b>"A wire's number"</b>" is how many passed. Click it to add a card there, or to cut it."
    </p>
  </section>
}
