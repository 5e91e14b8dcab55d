import ../looks { KindIcon, tone }
import ../rules/layout { card_height, card_width }
import ../rules/plan { Card }
import ../rules/step { Hue }
import ../rules/tally { Flow }
import ../state/run
import ../state/selection

pub view StepCard(card: Card, hue: Hue?, is_loose: Bool) {
  <div
    id="card-{card.id}"
    class="step {tone(hue)} is-{card.step.kind().name}"
    class.loose={is_loose}
    class.faded={selection.traced?.has_reached(card.id) == false}
    style.translate="{card.spot.x}px {card.spot.y}px"
    style.width="{card_width}px"
    style.height="{card_height}px"
  >
    <button
      id="card-{card.id}-face"
      class="plain face"
      aria-pressed={selection.card?.id == card.id}
      on.click={selection.select_card(card.id)}
    >
      <KindIcon kind={card.step.kind()}/>
      <strong>{card.step.title()}</strong>
      if card.step is :trigger(trigger) {
        <small>{trigger.event.title()}</small>
      } else if is_loose {
        <small>"Not wired to a trigger"</small>
      } else {
        <Figures flow={run.report.traffic.at(card.id)}/>
      }
    </button>
  </div>
}

// A card has room for the two figures that matter most.
view Figures(flow: Flow) {
  figures = [
    (flow.dropped, "dropped"), (flow.delayed, "delayed"),
    (flow.waiting, "waiting"), (flow.removed, "removed"),
  ]

  <small>
    for position, (count, label) in figures.filter(figure => figure.0 > 0) key position {
      if position < 2 {
        <span class.loss={label == "dropped"}>"{count} {label}"</span>
      }
    }
  </small>
}
