import icons { Icon }
import ../looks { IconButton, KindIcon }
import ../rules/editing
import ../rules/layout
import ../rules/step { Kind }
import ../state/design
import ../state/selection
import ./camera

const zoom_step = 1.25

pub view Toolbar() {
  <div class="toolbar">
    <span class="hint">"Add"</span>
    for kind in Kind.all {
      <button class="small" aria-label="Add a {kind.name}" on.click={add_card(kind)}>
        <KindIcon kind={kind}/>
        {kind.label}
      </button>
    }
  </div>
}

pub view ViewButtons() {
  <div class="view-buttons">
    <IconButton label="Zoom in" on.click={camera.zoom(zoom_step)}>
      <Icon name={icons.plus}/>
    </IconButton>
    <IconButton label="Zoom out" on.click={camera.zoom(1.0 / zoom_step)}>
      <Icon name={icons.minus}/>
    </IconButton>
    <IconButton label="Show everything" on.click={camera.show_all()}>
      <Icon name={icons.scan}/>
    </IconButton>
    <IconButton label="Tidy up" on.click={tidy_up()}><Icon name={icons.wand_sparkles}/></IconButton>
  </div>
}

fn add_card(kind: Kind) {
  id = editing.next_id(design.current)
  near = camera.middle().shifted(-layout.card_width / 2, -layout.card_height / 2)
  if not design.change(it => editing.add(edit it, kind, near)) { return }
  selection.select_card(id)
  camera.bring_card_into_view(design.current.card(id))
}

fn tidy_up() {
  design.change(it => layout.tidy(edit it))
  camera.show_all()
}
