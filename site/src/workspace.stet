// The middle of the page: the canvas or the table of members, above the timeline.
import widgets/tabs
import ./canvas/canvas { Canvas }
import ./canvas/toolbar { Toolbar }
import ./panels/member_table { MemberTable }
import ./panels/timeline { Timeline }

table Surface | label: Str {
  canvas      | "Canvas"
  members     | "Members"
}

pub view Workspace() {
  var shown = Surface.canvas

  <div class="workspace">
    <div class="tools">
      <tabs.Tabs
        id="surface"
        aria-label="Views"
        items={Surface.all}
        selected={@shown}
        on.select={@shown = value}
      >
        view label(surface) { {surface.label} }
      </tabs.Tabs>
      if @shown == :canvas { <Toolbar/> }
    </div>
    <tabs.Panel id="surface" class="surface">
      if @shown == :canvas { <Canvas/> } else { <MemberTable/> }
    </tabs.Panel>
    <Timeline/>
  </div>
}
