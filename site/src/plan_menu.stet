// Swaps the whole plan for a sample or a file, and saves it as one.
import browser
import icons { Icon }
import json
import uploads { FileButton }
import widgets/dialog
import widgets/menus { Menu, MenuItem }
import widgets/toasts
import ./canvas/camera
import ./looks { IconButton }
import ./rules/plan { Plan, parse }
import ./rules/replaced_plan { Risk }
import ./rules/samples { Sample }
import ./state/design
import ./state/selection

const replaced_label = "My replaced plan"

action switch_to(chosen: Plan, name: Text) {
  queue if running

  risk = design.replaced.risk(design.current, chosen)
  if risk != :nothing and not await agrees_to_replace(name, risk) { return }

  selection.select_card(none)
  camera.show_all()
  if design.replace_with(chosen) { toasts.show("Opened “{name}”.") }
}

fn agrees_to_replace(name: Str, risk: Risk) -> Bool {
  loses_kept = risk == :replaces_work_and_loses_kept
  await dialog.confirm(
    "Replace your plan with “{name}”?",
    detail: "This tab keeps yours under Examples as “{replaced_label}”, only until this page is "
      + "closed or reloaded, or you replace another plan of your own. "
      + (if loses_kept { "The one that's there now won't be kept. " } else { "" })
      + "To keep yours for good, download it first.",
    accept: "Replace",
    decline: "Keep mine",
    is_destructive: true,
  )
}

action open_file(file: File) {
  queue if running

  if await Files.read_text(file) is some(text) and parse(text) is some(opened) {
    switch_to(opened, Files.name(file))
  } else {
    toasts.show("That file isn't a plan that this page can open.", kind: :error)
  }
}

fn download() {
  Files.download(File([json.encode(design.current)], "journeys.json"))
}

pub view PlanMenu() {
  <IconButton label="Download this plan" on.click={download()}>
    <Icon name={icons.download}/>
  </IconButton>
  <FileButton
    class="ghost icon small"
    aria-label="Open a plan"
    data-tip="Open a plan"
    accept=".json"
    multiple={false}
    on.files={for file in value { open_file(file) }}
  >
    <Icon name={icons.folder_open}/>
  </FileButton>
  <Menu class="small">
    view label() { "Examples" <Icon name={icons.chevron_down}/> }
    for sample in Sample.all {
      <MenuItem on.click={switch_to(sample.plan(), sample.label)}>{sample.label}</MenuItem>
    }
    if design.replaced.kept is some(kept) {
      <MenuItem on.click={switch_to(kept, replaced_label)}>{replaced_label}</MenuItem>
    }
  </Menu>
}
