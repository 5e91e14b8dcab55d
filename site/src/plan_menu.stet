// Swaps the whole plan for a sample or a file, and saves it as one.
import browser
import icons { Icon }
import json
import uploads { FileButton }
import widgets/dialog
import widgets/menus { Menu, MenuItem }
import widgets/toasts
import ./canvas/camera
import ./looks { IconButton }
import ./rules/plan { Plan, parse }
import ./rules/samples { Sample }
import ./state/design
import ./state/selection

action switch_to(chosen: Plan, name: Text) {
  queue if running

  // The browser keeps just one plan, and only an example can be had again.
  is_safe = chosen == design.current or Sample.all.any(sample => sample.plan() == design.current)
  if not is_safe and not await agrees_to_replace(name) { return }

  selection.select_card(none)
  camera.show_all()
  if design.change(it => it = chosen) { toasts.show("Opened “{name}”.") }
}

fn agrees_to_replace(name: Str) -> Bool {
  await dialog.confirm(
    "Replace your plan with “{name}”?",
    detail: "Undo brings yours back only until this page is closed or reloaded. "
      + "To keep it for good, download it first.",
    accept: "Replace",
    decline: "Keep mine",
    is_destructive: true,
  )
}

action open_file(file: File) {
  queue if running

  if await Files.read_text(file) is some(text) and parse(text) is some(opened) {
    switch_to(opened, Files.name(file))
  } else {
    toasts.show("That file isn't a plan that this page can open.", kind: :error)
  }
}

fn download() {
  Files.download(File([json.encode(design.current)], "journeys.json"))
}

pub view PlanMenu() {
  <IconButton label="Download this plan" on.click={download()}>
    <Icon name={icons.download}/>
  </IconButton>
  <FileButton
    class="ghost icon small"
    aria-label="Open a plan"
    data-tip="Open a plan"
    accept=".json"
    multiple={false}
    on.files={for file in value { open_file(file) }}
  >
    <Icon name={icons.folder_open}/>
  </FileButton>
  <Menu class="small">
    view label() { "Examples" <Icon name={icons.chevron_down}/> }
    for sample in Sample.all {
      <MenuItem on.click={switch_to(sample.plan(), sample.label)}>{sample.label}</MenuItem>
    }
  </Menu>
}
