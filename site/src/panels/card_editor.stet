// The selected card's settings, wires and figures.
import icons { Icon }
import page
import ../looks { KindIcon }
import ../rules/editing
import ../rules/plan { Card, Outlet }
import ../state/design
import ../state/run
import ../state/selection
import ./step_fields { StepFields }

pub view CardEditor(card: Card) {
  fn finish() {
    if page.exists("#canvas") { Window.focus("card-{card.id}-face") }
    selection.select_card(none)
  }

  <section>
    <header>
      <KindIcon kind={card.step.kind()}/>
      <h2>{card.step.kind().label}</h2>
      <button class="small" on.click={finish()}>"Done"</button>
    </header>
    <StepFields
      step={card.step}
      on.set={design.change(it => editing.set_step(edit it, card.id, value))}
    />
  </section>
  <section>
    for outlet in card.outlets() key outlet { <WireField card={card} outlet={outlet}/> }
  </section>
  <Figures card={card}/>
  <section>
    <button class="delete" on.click={design.change(it => editing.remove(edit it, card.id))}>
      <Icon name={icons.trash_2}/>
      "Delete this card"
    </button>
  </section>
}

// This does what dragging a wire does, for someone who has no pointer.
view WireField(card: Card, outlet: Outlet) {
  live choices =
    design.current.cards.filter(other => editing.refusal(design.current, outlet, other.id) is none)
  live titles = distinct_titles(@choices)

  <label>
    if card.step is :condition(_) {
      "If {card.answer(outlet.branch).lower_ascii()}, go to"
    } else {
      "Then go to"
    }
    <select
      value={card.target(outlet.branch)}
      on.change={design.change(it => editing.connect(edit it, outlet, value))}
    >
      <option value="">"The end of the campaign"</option>
      for index, choice in @choices { <option value="{choice.id}">{@titles[index]}</option> }
    </select>
  </label>
}

// Cards that would read the same are numbered by where they are on the canvas.
fn distinct_titles(cards: [Card]) -> List<Text> {
  titles = cards.map(full_title)
  places = cards.map(card => (card.spot.y, card.spot.x, card.id))
  List.filled_by(cards.size, index => {
    twins =
      List.filled_by(cards.size, other => other).filter(other => titles[other] == titles[index])
    if twins.size == 1 { return titles[index] }
    position = twins.count(other => places[other] <= places[index])
    "{titles[index]}, {position} of {twins.size} from the top"
  })
}

// Several campaigns may each have a "Wait 2 days".
fn full_title(card: Card) -> Text {
  owner = run.report.campaigns.first_where(
    campaign => design.current.downstream([campaign.id]).has(card.id)
  )
  "{card.step.title()} ({owner?.trigger.name else "not wired in"})"
}

view Figures(card: Card) {
  live flow = run.report.traffic.at(card.id)

  <section>
    <h2>"{@flow.arrived().with_commas()} reached this card"</h2>
    <ul class="figures">
      <li><b>{@flow.passed().with_commas()}</b>" passed on"</li>
      if card.step is :wait(_) | :message(_) {
        <li><b>{@flow.waiting.with_commas()}</b>" waiting here"</li>
        <li><b>{@flow.removed.with_commas()}</b>" removed here"</li>
      }
    </ul>
    if card.step is :message(_) {
      <h2>"Its messages"</h2>
      <ul class="figures">
        <li><b>{(@flow.sent - @flow.delayed).with_commas()}</b>" sent on time"</li>
        <li><b>{@flow.delayed.with_commas()}</b>" sent after a delay"</li>
        <li><b>{@flow.dropped.with_commas()}</b>" dropped"</li>
      </ul>
    }
    if run.report.has_repeats() {
      <p class="hint">"These count every pass, so a member who enters again counts again."</p>
    }
    <p class="hint">"The faces of members who never reached it are faded."</p>
  </section>
}
