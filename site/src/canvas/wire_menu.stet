// The menu that opens on a wire, or where one is dropped on the bare canvas.
import icons { Icon }
import widgets/floating { Anchor }
import widgets/menus { ContextMenu, MenuItem }
import ../looks { KindIcon }
import ../rules/editing
import ../rules/plan { Outlet, Spot }
import ../rules/step { Kind }
import ../state/design
import ../state/selection

// The new card goes at `place`, or without one, into the wire.
data Request { outlet: Outlet, anchor: Anchor, place: Spot? }

var request: Request? = none

pub fn open(outlet: Outlet, anchor: Anchor, place: Spot? = none) {
  @request = Request { outlet, anchor, place }
}

fn add_card(asked: Request, kind: Kind) {
  // Undo or another tab may have changed the card since the menu opened.
  if not design.current.has_outlet(asked.outlet) { return }

  id = editing.next_id(design.current)
  is_added = design.change(it => {
    place = asked.place else return editing.insert(edit it, asked.outlet, kind)
    editing.add(edit it, kind, place)
    editing.connect(edit it, asked.outlet, id)
  })

  if is_added { selection.select_card(id) }
}

pub view WireMenu() {
  asked = @request else return
  is_wired = design.current.find(asked.outlet.card)?.target(asked.outlet.branch) is not none

  <ContextMenu anchor={asked.anchor} popup_label="Wire" on.close={@request = none}>
    for kind in [Kind.wait, Kind.condition, Kind.message] {
      <MenuItem on.click={add_card(asked, kind)}>
        <KindIcon kind={kind}/>"Add a {kind.name} here"
      </MenuItem>
    }
    if is_wired and asked.place is none {
      <MenuItem on.click={design.change(it => editing.connect(edit it, asked.outlet, none))}>
        <Icon name={icons.scissors}/>
        "Cut this wire"
      </MenuItem>
    }
  </ContextMenu>
}
