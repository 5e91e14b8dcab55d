import page
import extra/gestures
import ../state/design
import ./camera
import ./step_card { StepCard }
import ./wires { WireCounts, WireLines }

pub view Canvas() {
  live hues = design.current.hues()
  live wired = design.current.downstream(design.current.campaigns().map(campaign => campaign.id))

  task measure {
    await page.watch_rect("#canvas", found => if found is some(frame) { camera.set_frame(frame) })
  }

  <div
    id="canvas"
    role="group"
    aria-label="Canvas"
    tabindex="0"
    on.wheel.prevent={camera.follow(gestures.wheel(event))}
  >
    <Backdrop/>
    <div
      class="world"
      style.translate="{camera.placement.x}px {camera.placement.y}px"
      style.scale={camera.placement.scale}
    >
      <WireLines plan={design.current} hues={@hues}/>
      for card in design.current.cards {
        <StepCard card={card} hue={@hues.get(card.id)} is_loose={not @wired.has(card.id)}/>
      }
      <WireCounts plan={design.current} hues={@hues}/>
    </div>
  </div>
}

view Backdrop() {
  var pointers = gestures.Pointers()

  <div
    class="backdrop"
    style.background-position="{camera.placement.x}px {camera.placement.y}px"
    on.pointerdown={if event.button != 2 { @pointers.press(event) }}
    on.pointermove={if @pointers.move(event) is some(motion) { camera.follow(motion) }}
    on.pointerup={@pointers.lift(event)}
    on.pointercancel={@pointers.cancel(event)}
  ></div>
}
