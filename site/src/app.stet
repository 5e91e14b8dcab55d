import browser
import site
import extra/panes { Pane, Panes }
import widgets/dialog { ConfirmDialog, Sheet }
import widgets/toasts
import widgets/tooltips
import ./commands
import ./panels/card_editor { CardEditor }
import ./panels/faces { Faces }
import ./panels/findings { Findings }
import ./panels/inbox_panel { InboxPanel }
import ./panels/rules_panel { RulesPanel }
import ./state/design
import ./state/selection
import ./top_bar { TopBar }
import ./workspace { Workspace }

const config = site.Config { base: "./" }

const wide_window = "(min-width: 1150px)"

const columns = [
  Pane { label: "Settings", size: 264, least: 250 },
  Pane { label: "Workspace", least: 400 },
  Pane { label: "Results", size: 334, least: 300 },
]

var is_wide = Window.matches_media(wide_window)

task follow_the_window {
  loop {
    await Window.wait_for(["resize"])
    if Window.matches_media(wide_window) == @is_wide { continue }
    finish_typing()
    await next_draw()
    @is_wide = Window.matches_media(wide_window)
  }
}

task save_before_leaving {
  loop {
    await Window.wait_for(["pagehide"])
    finish_typing()
  }
}

// A field is saved as it loses the focus, but not if it's taken away while it has it.
fn finish_typing() {
  if document.active_element is some(focused) { focused.blur() }
}

view Page() {
  <div class="app" on.keydown={commands.press(event)}>
    <TopBar/>
    if design.is_unreadable {
      <p class="alert warning" role="alert">
        "Your saved plan couldn't be read, so this is the sample."
      </p>
    }
    if @is_wide { <SideBySide/> } else { <Stacked/> }
    <ConfirmDialog/>
    <toasts.ToastList/>
    <tooltips.Tooltips/>
  </div>
}

view SideBySide() {
  <main>
    <Panes panes={columns}>
      view pane(index) {
        match index {
          0 => <Settings/>
          1 => <Workspace/>
          else => <Results/>
        }
      }
    </Panes>
  </main>
}

view Settings() {
  <aside class="panel" aria-label="Settings">
    if selection.card is some(card) {
      <CardEditor key={card.id} card={card}/>
    } else {
      <RulesPanel/>
    }
  </aside>
}

view Results() {
  // The key makes the panel start at its top as an inbox opens or closes.
  <aside key={selection.member is none} class="panel" aria-label="Results">
    if selection.member is some(index) {
      <InboxPanel index={index}/>
    } else {
      <Findings/>
      <Faces/>
    }
  </aside>
}

// On a narrow screen, a card or an inbox opens in a sheet, since its panel would be out of sight.
view Stacked() {
  <main class="stacked">
    <div class="stage"><Workspace/></div>
    <aside class="panel" aria-label="Results"><Findings/><Faces/></aside>
    <aside class="panel" aria-label="Settings"><RulesPanel/></aside>
  </main>
  if selection.card is some(card) {
    <Sheet side={:bottom} class="sheet" aria-label="Card" on.close={selection.select_card(none)}>
      <div class="panel"><CardEditor key={card.id} card={card}/></div>
    </Sheet>
  } else if selection.member is some(index) {
    <Sheet side={:bottom} class="sheet" aria-label="Inbox" on.close={selection.close_inbox()}>
      <div class="panel"><InboxPanel index={index}/></div>
    </Sheet>
  }
}
