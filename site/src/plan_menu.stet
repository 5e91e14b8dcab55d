// Swaps the whole plan for a sample or a file, and saves it as one.
import browser
import icons { Icon }
import json
import uploads { FileButton }
import widgets/menus { Menu, MenuItem }
import widgets/toasts
import ./canvas/camera
import ./looks { IconButton }
import ./rules/plan { Plan, parse }
import ./rules/samples { Sample }
import ./state/design
import ./state/selection

fn switch_to(chosen: Plan, name: Str) {
  selection.select_card(none)
  camera.show_all()
  if chosen == design.current { return }

  design.change(it => it = chosen)
  toasts.show("Opened “{name}”. Undo brings back the plan before it.")
}

action open_file(file: File) {
  queue if running

  if await Files.read_text(file) is some(text) and parse(text) is some(opened) {
    switch_to(opened, Files.name(file))
  } else {
    toasts.show("That file isn't a plan that this page can open.", kind: :error)
  }
}

fn download() {
  Files.download(File([json.encode(design.current)], "journeys.json"))
}

pub view PlanMenu() {
  <IconButton label="Download this plan" on.click={download()}>
    <Icon name={icons.download}/>
  </IconButton>
  <FileButton
    class="ghost icon small"
    aria-label="Open a plan"
    data-tip="Open a plan"
    accept=".json"
    multiple={false}
    on.files={for file in value { open_file(file) }}
  >
    <Icon name={icons.folder_open}/>
  </FileButton>
  <Menu class="small">
    view label() { "Examples" <Icon name={icons.chevron_down}/> }
    for sample in Sample.all {
      <MenuItem on.click={switch_to(sample.plan(), sample.label)}>{sample.label}</MenuItem>
    }
  </Menu>
}
