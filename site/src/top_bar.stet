import icons { Icon }
import ./looks { IconButton }
import ./plan_menu { PlanMenu }
import ./rules/clock { run_weeks }
import ./rules/crowd { crowd_size }
import ./state/design

pub view TopBar() {
  <header>
    <span class="logo"><Icon name={icons.route}/></span>
    <h1>"Member Message Journeys"</h1>
    <p>"{crowd_size} made-up members, {run_weeks} weeks, every campaign at once."</p>
    <div class="actions">
      <IconButton label="Undo" disabled={not design.can_undo} on.click={design.step_back()}>
        <Icon name={icons.undo_2}/>
      </IconButton>
      <IconButton label="Redo" disabled={not design.can_redo} on.click={design.step_forward()}>
        <Icon name={icons.redo_2}/>
      </IconButton>
      <PlanMenu/>
    </div>
  </header>
}
