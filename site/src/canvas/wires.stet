import icons { Icon }
import ../looks { tone }
import ../rules/crowd { crowd_size }
import ../rules/plan { Outlet, Plan, Spot }
import ../rules/step { Hue }
import ../state/run
import ../state/selection
import ./camera
import ./dragging
import ./labels { label_text }
import ./wire_menu
import ./wire_shapes { wires_of }

// While an inbox is open, only that member's way through the canvas is drawn in full color.
fn is_off_the_trace(outlet: Outlet) -> Bool { selection.traced?.has_passed(outlet) == false }

pub view WireLines(plan: Plan, hues: Map<Int, Hue>) {
  <svg aria-hidden="true">
    for wire in wires_of(plan) {
      passed = run.report.traffic.through(wire.outlet)
      <g
        id="wire-{wire.outlet.card}-{wire.outlet.branch.name}"
        class={tone(hues.get(wire.outlet.card))}
        class.faded={is_off_the_trace(wire.outlet)}
      >
        <path
          class="line"
          class.unused={passed == 0}
          d={wire.curve.path()}
          stroke-width={1.5 + 24.0 * F64(min(passed, crowd_size)) / F64(crowd_size)}
        />
        // A new key plays the pulse again, so a wire only moves on a day when someone passes.
        if run.is_playing and passed > 0 {
          <path class="pulse" key={passed} d={wire.curve.path()}/>
        }
      </g>
    }
  </svg>
  if dragging.dragged_wire is some(curve) {
    <svg class="dragged" aria-hidden="true"><path d={curve.path()}/></svg>
  }
}

pub view WireCounts(plan: Plan, hues: Map<Int, Hue>) {
  live areas = labels.place(plan, outlet => run.report.traffic.through(outlet))

  for wire in wires_of(plan) {
    (x, y) = @areas[wire.outlet].center()
    id: HtmlName = "count-{wire.outlet.card}-{wire.outlet.branch.name}"
    label = label_text(wire, run.report.traffic.through(wire.outlet))
    <button
      id={id}
      aria-label="After {plan.card(wire.outlet.card).step.title()}: {label}"
      class="plain count {tone(hues.get(wire.outlet.card))}"
      class.faded={is_off_the_trace(wire.outlet)}
      style.left="{x}px"
      style.top="{y}px"
      on.keyup={if event.key == "Tab" { camera.bring_into_view(Spot {}.shifted(x, y)) }}
      on.click={wire_menu.open(wire.outlet, :element("#{id}"))}
    >
      {label}
      if wire.is_stub { <Icon name={icons.flag}/> }
    </button>
  }
}
