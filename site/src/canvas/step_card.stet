import ../looks { KindIcon, tone }
import ../rules/clock { time_text }
import ../rules/editing
import ../rules/layout { card_height, card_width, lined_up, row_pitch }
import ../rules/plan { Card }
import ../rules/step { Hue }
import ../rules/tally { Flow }
import ../state/design
import ../state/run
import ../state/selection
import ./camera
import ./dragging
import ./wire_shapes { outlet_spot }

const nudge_distance = row_pitch / 8

// The empty handlers for moves make a piece follow the pointer. The canvas hears the moves.
pub view StepCard(card: Card, hue: Hue?, is_loose: Bool) {
  live accepts_wire = dragging.dragged_outlet is some(outlet)
    and editing.refusal(design.current, outlet, card.id) is none

  <div
    id="card-{card.id}"
    class="step {tone(hue)} is-{card.step.kind().name}"
    class.loose={is_loose}
    class.accepts={@accepts_wire}
    class.faded={selection.traced?.has_reached(card.id) == false}
    style.translate="{card.spot.x}px {card.spot.y}px"
    style.width="{card_width}px"
    style.height="{card_height}px"
  >
    <button
      id="card-{card.id}-face"
      class="plain face"
      aria-pressed={selection.card?.id == card.id}
      on.pointerdown={dragging.begin(:card(card.id), event)}
      on.pointermove={}
      on.keydown={nudge(card.id, event)}
      on.focus={if not dragging.is_dragging { camera.bring_card_into_view(card) }}
      on.click={if not dragging.ends_a_drag(event) { selection.select_card(card.id) }}
    >
      <span class="mark">
        <KindIcon kind={card.step.kind()}/>
        if card.step is :message(message) and message.send_at is some(time) {
          <time>{time_text(time)}</time>
        }
      </span>
      <strong>{card.step.title()}</strong>
      if card.step is :trigger(trigger) {
        <small>{trigger.event.title()}</small>
        if trigger.repeats() { <small>{trigger.repeat_text()}</small> }
      } else if is_loose {
        <small>"Not wired to a trigger"</small>
      } else {
        <Figures flow={run.report.traffic.at(card.id)}/>
      }
    </button>
    for outlet in card.outlets() key outlet {
      <span
        class="outlet {outlet.branch.name}"
        style.left="{outlet_spot(card, outlet.branch).x - card.spot.x}px"
        on.pointerdown={dragging.begin(:wire(outlet), event)}
        on.pointermove={}
      ></span>
    }
  </div>
}

// The arrows do what dragging a card does, for someone who has no pointer.
fn nudge(id: Int, key: KeyEvent) {
  if key.alt or key.ctrl or key.meta { return }
  (right, down) = match key.key {
    "ArrowLeft" => (-nudge_distance, 0)
    "ArrowRight" => (nudge_distance, 0)
    "ArrowUp" => (0, -nudge_distance)
    "ArrowDown" => (0, nudge_distance)
    else => return
  }

  key.prevent_default()
  camera.keep_still()
  spot = lined_up(design.current, id, design.current.card(id).spot.shifted(right, down))
  if design.change(it => editing.move(edit it, id, spot), continues: key.repeat) {
    camera.bring_card_into_view(design.current.card(id))
  }
}

// A line has room for two figures.
view Figures(flow: Flow) {
  figures = [
    (flow.dropped, "dropped"), (flow.delayed, "delayed"),
    (flow.waiting, "waiting"), (flow.removed, "removed"),
  ].filter(figure => figure.0 > 0)

  for start in 0..figures.size by 2 {
    <small class.long={figures.any(figure => figure.0 >= 1000)}>
      for position, (count, label) in figures[start..min(start + 2, figures.size)] key position {
        <span class.loss={label == "dropped"}>"{count.with_commas()} {label}"</span>
      }
    </small>
  }
}
