import page
import extra/gestures
import ../state/design
import ../state/run
import ../state/selection
import ./camera
import ./dragging
import ./step_card { StepCard }
import ./toolbar { ViewButtons }
import ./wire_menu { WireMenu }
import ./wires { WireCounts, WireLines }

pub view Canvas() {
  live hues = design.current.hues()
  live wired = design.current.downstream(design.current.campaigns().map(campaign => campaign.id))

  task measure {
    await page.watch_rect("#canvas", found => if found is some(frame) { camera.set_frame(frame) })
  }

  <div
    id="canvas"
    role="group"
    aria-label="Canvas"
    tabindex="0"
    on.keydown={camera.press(event)}
    on.wheel.prevent={camera.follow(gestures.wheel(event))}
  >
    <Backdrop/>
    <div
      class="world"
      style.translate="{camera.placement.x}px {camera.placement.y}px"
      style.scale={camera.placement.scale}
      on.pointermove={if dragging.is_dragging { dragging.follow(event) }}
      on.pointerup={dragging.drop(event)}
      on.pointercancel={dragging.cancel()}
    >
      <WireLines plan={dragging.preview} hues={@hues}/>
      for card in dragging.preview.cards {
        <StepCard card={card} hue={@hues.get(card.id)} is_loose={not @wired.has(card.id)}/>
      }
      <WireCounts plan={dragging.preview} hues={@hues}/>
    </div>
    if design.current.cards.is_empty() {
      <p class="invitation">
        "Add a trigger to start a campaign, and then drag from the dot beneath it."
      </p>
    }
    <ViewButtons/>
  </div>
  if run.report.has_repeats() {
    <p class="hint passes">
      "Wires, cards and end flags count every pass, so a member who enters again counts again."
    </p>
  }
  <WireMenu/>
}

view Backdrop() {
  var pointers = gestures.Pointers()

  fn press(pointer: PointerEvent) {
    // A finger doesn't move the focus in time for a field that's being typed in to be saved.
    Window.focus("canvas")
    @pointers.press(pointer)
  }

  <div
    class="backdrop"
    style.background-position="{camera.placement.x}px {camera.placement.y}px"
    on.pointerdown={if event.button != 2 { press(event) }}
    on.pointermove={if @pointers.move(event) is some(motion) { camera.follow(motion) }}
    on.pointerup={if @pointers.lift(event) { selection.select_card(none) }}
    on.pointercancel={@pointers.cancel(event)}
  ></div>
}
