// A card or a wire that's being dragged. The plan changes only at the drop, so there's nothing to
// take back if the drag is interrupted.
import widgets/toasts
import ../rules/editing
import ../rules/layout { card_width, lined_up }
import ../rules/plan { Outlet, Plan, Spot }
import ../state/design
import ./camera
import ./wire_menu
import ./wire_shapes { Curve, outlet_spot }

// A press that moves no more than this many pixels on the screen is a click.
const slack = 5.0

pub type Piece = card(Int) | wire(Outlet)

data Drag { piece: Piece, pointer_id: Int, from: Spot, to: Spot, has_moved: Bool = false }

var drag: Drag? = none

// This outlasts the drag, since the browser sends a click after the drop.
var has_press_moved = false

pub live is_dragging = @drag is not none

// The plan as it would be if the card were dropped now.
pub live preview = if @drag is some(drag) {
  drag.applied_to(design.current)
} else {
  design.current
}

pub live dragged_outlet = @drag?.outlet()

pub live dragged_wire = @drag?.curve(design.current)

// A key or another tab may take away the piece, and then its drop would never be heard. But the
// press itself changes the plan if it ends some typing, and then the drag has to go on.
task cancel_when_the_plan_changes {
  restart on design.current

  if @drag is some(drag) and (drag.has_moved or not design.current.has_outlet(drag.grip())) {
    cancel()
  }
}

pub fn begin(piece: Piece, pointer: PointerEvent) {
  if pointer.button != 0 { return }
  spot = camera.spot_under(pointer)
  @has_press_moved = false
  @drag = Drag { piece, pointer_id: pointer.id, from: spot, to: spot }
}

pub fn follow(pointer: PointerEvent) {
  spot = camera.spot_under(pointer)
  if edit @drag is some(drag) and drag.pointer_id == pointer.id {
    drag.to = spot
    distance = (spot.x - drag.from.x).abs() + (spot.y - drag.from.y).abs()
    if F64(distance) * camera.placement.scale > slack {
      drag.has_moved = true
      @has_press_moved = true
    }
  }
}

pub fn drop(pointer: PointerEvent) {
  if @drag?.pointer_id != pointer.id { return }
  ended = @drag.take() else return

  match ended.piece {
    :card(_) if ended.has_moved => {
      camera.keep_still()
      design.change(it => it = ended.applied_to(it))
    }
    :card(_) => {}
    :wire(outlet) if ended.has_moved => drop_wire(outlet, ended.to, pointer)
    :wire(outlet) => wire_menu.open(outlet, :point(pointer.client_x, pointer.client_y))
  }
}

// A click by a key has no count, and the browser sends none for a finger that has really moved.
pub fn ends_a_drag(click: PointerEvent) -> Bool {
  @has_press_moved and click.click_count > 0 and not click.touch
}

pub fn cancel() { @drag = none }

fn drop_wire(outlet: Outlet, spot: Spot, pointer: PointerEvent) {
  if design.current.find(outlet.card) is none or not camera.is_in_view(spot) { return }

  target = editing.card_under(design.current, spot) else {
    place = spot.shifted(-card_width / 2, 0)
    return wire_menu.open(outlet, :point(pointer.client_x, pointer.client_y), place: place)
  }

  if target == outlet.card { return }
  if editing.refusal(design.current, outlet, target) is some(refusal) {
    toasts.show(refusal.text, kind: :warning)
  } else {
    design.change(it => editing.connect(edit it, outlet, target))
  }
}

fn Drag.applied_to(self, take plan: Plan) -> Plan {
  :card(id) = @piece else return plan
  if @has_moved and plan.find(id)?.spot is some(start) {
    spot = lined_up(plan, id, start.shifted(@to.x - @from.x, @to.y - @from.y))
    editing.move(edit plan, id, spot)
  }

  plan
}

// What has to stay in the plan for the drag to go on. Every card has a `next` outlet.
fn Drag.grip(self) -> Outlet {
  match @piece {
    :card(card) => Outlet { card }
    :wire(outlet) => outlet
  }
}

fn Drag.outlet(self) -> Outlet? {
  if @has_moved and @piece is :wire(outlet) { outlet } else { none }
}

fn Drag.curve(self, plan: Plan) -> Curve? {
  outlet = try @outlet()
  Curve { from: outlet_spot(try plan.find(outlet.card), outlet.branch), to: @to }
}
