import extra/panes { Pane, Panes }
import widgets/tooltips
import ./canvas/canvas { Canvas }
import ./panels/rules_panel { RulesPanel }
import ./state/design
import ./top_bar { TopBar }

const columns = [
  Pane { label: "Settings", size: 272, least: 250 },
  Pane { label: "Workspace", least: 400 },
]

view Page() {
  <div class="app">
    <TopBar/>
    if design.is_unreadable {
      <p class="alert warning" role="alert">
        "Your saved plan couldn't be read, so this is the sample."
      </p>
    }
    <main>
      <Panes panes={columns}>
        view pane(index) {
          if index == 0 { <Settings/> } else { <Workspace/> }
        }
      </Panes>
    </main>
    <tooltips.Tooltips/>
  </div>
}

view Settings() {
  <aside id="settings" class="panel" aria-label="Settings"><RulesPanel/></aside>
}

view Workspace() {
  <div class="workspace"><Canvas/></div>
}
