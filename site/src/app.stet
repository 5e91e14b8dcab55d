import extra/panes { Pane, Panes }
import widgets/tabs
import widgets/toasts
import widgets/tooltips
import ./canvas/canvas { Canvas }
import ./canvas/toolbar { Toolbar }
import ./commands
import ./panels/card_editor { CardEditor }
import ./panels/faces { Faces }
import ./panels/findings { Findings }
import ./panels/inbox_panel { InboxPanel }
import ./panels/member_table { MemberTable }
import ./panels/rules_panel { RulesPanel }
import ./panels/timeline { Timeline }
import ./state/design
import ./state/selection
import ./top_bar { TopBar }

const columns = [
  Pane { label: "Settings", size: 272, least: 250 },
  Pane { label: "Workspace", least: 400 },
  Pane { label: "Results", size: 340, least: 300 },
]

table Surface | label: Str {
  canvas      | "Canvas"
  members     | "Members"
}

view Page() {
  <div class="app" on.keydown={commands.press(event)}>
    <TopBar/>
    if design.is_unreadable {
      <p class="alert warning" role="alert">
        "Your saved plan couldn't be read, so this is the sample."
      </p>
    }
    <main>
      <Panes panes={columns}>
        view pane(index) {
          match index {
            0 => <Settings/>
            1 => <Workspace/>
            else => <Results/>
          }
        }
      </Panes>
    </main>
    <toasts.ToastList/>
    <tooltips.Tooltips/>
  </div>
}

view Settings() {
  <aside id="settings" class="panel" aria-label="Settings">
    if selection.card is some(card) {
      <CardEditor key={card.id} card={card}/>
    } else {
      <RulesPanel/>
    }
  </aside>
}

view Workspace() {
  var shown = Surface.canvas

  <div class="workspace">
    <div class="tools">
      <tabs.Tabs
        id="surface"
        aria-label="Views"
        items={Surface.all}
        selected={@shown}
        on.select={@shown = value}
      >
        view label(surface) { {surface.label} }
      </tabs.Tabs>
      if @shown == :canvas { <Toolbar/> }
    </div>
    <tabs.Panel id="surface" class="surface">
      if @shown == :canvas { <Canvas/> } else { <MemberTable/> }
    </tabs.Panel>
    <Timeline/>
  </div>
}

view Results() {
  // The key makes the panel start at its top as an inbox opens or closes.
  <aside id="results" key={selection.member is none} class="panel" aria-label="Results">
    if selection.member is some(index) {
      <InboxPanel index={index}/>
    } else {
      <Findings/>
      <Faces/>
    }
  </aside>
}
