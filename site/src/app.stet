import extra/panes { Pane, Panes }
import widgets/tooltips
import ./canvas/canvas { Canvas }
import ./panels/findings { Findings }
import ./panels/rules_panel { RulesPanel }
import ./state/design
import ./top_bar { TopBar }

const columns = [
  Pane { label: "Settings", size: 272, least: 250 },
  Pane { label: "Workspace", least: 400 },
  Pane { label: "Results", size: 340, least: 300 },
]

view Page() {
  <div class="app">
    <TopBar/>
    if design.is_unreadable {
      <p class="alert warning" role="alert">
        "Your saved plan couldn't be read, so this is the sample."
      </p>
    }
    <main>
      <Panes panes={columns}>
        view pane(index) {
          match index {
            0 => <Settings/>
            1 => <Workspace/>
            else => <Results/>
          }
        }
      </Panes>
    </main>
    <tooltips.Tooltips/>
  </div>
}

view Settings() {
  <aside id="settings" class="panel" aria-label="Settings"><RulesPanel/></aside>
}

view Workspace() {
  <div class="workspace"><Canvas/></div>
}

view Results() {
  <aside id="results" class="panel" aria-label="Results"><Findings/></aside>
}
