// How the tools, the drawings and the estimate share the window.
import extra/panes { Pane, Panes }
import widgets/tabs
import ../state/editor { Panel }
import ./contents { Contents }
import ./inspector { Selected }
import ./estimate_panel { EstimatePanel, Totals }
import ./legend { Legend }
import ./plan_view { PlanView }
import ./rules_panel { RulesPanel }
import ./toolbox { Toolbox }
import ./wall_view { WallView }

const columns = [
  Pane { label: "Drawings", least: 380 },
  Pane { label: "Estimate", size: 420, least: 360 },
]

const rows = [
  Pane { label: "Plan", least: 200 },
  Pane { label: "Walls", size: 232, least: 190, collapses: true },
]

const room_for_panes = "(min-width: 1020px) and (min-height: 560px)"

pub view Workspace() {
  var is_wide = Window.matches_media(room_for_panes)

  task follow_window {
    loop {
      await Window.wait_for(["resize"])
      if @is_wide == Window.matches_media(room_for_panes) { continue }

      // The drawings are replaced, so a drag on one would never hear its end.
      editor.cancel_drag()
      editor.finish_typing()
      await next_draw()
      @is_wide = Window.matches_media(room_for_panes)
    }
  }

  if @is_wide { <InPanes/> } else { <OnOneSheet/> }
}

// On a phone or a tablet, the whole page scrolls.
view OnOneSheet() {
  <main class="one-sheet">
    <div class="tools"><Toolbox/></div>
    <PlanView/>
    <Legend/>
    <Selected/>
    <WallView/>
    <SidePanel/>
    <div class="lists"><Contents/></div>
  </main>
}

view InPanes() {
  <main class="workspace">
    <div class="sidebar"><Toolbox/><Selected/><Contents/><Legend/></div>
    <Panes class="workspace-panes" panes={columns}>
      view pane(index) {
        if index == 0 { <Drawings/> } else { <SidePanel/> }
      }
    </Panes>
  </main>
}

view Drawings() {
  <Panes panes={rows} is_stacked={true}>
    view pane(index) {
      if index == 0 { <PlanView/> } else { <WallView/> }
    }
  </Panes>
}

// The totals stay in sight, so that a change to a rule shows its effect.
view SidePanel() {
  <aside class="side-panel">
    <Totals/>
    <tabs.Tabs
      id="side"
      aria-label="Estimate and rules"
      items={Panel.all}
      selected={editor.panel}
      on.select={editor.show_panel(value)}
    >
      view label(panel) { {panel.label} }
    </tabs.Tabs>
    <tabs.Panel id="side" key={editor.panel}>
      match editor.panel {
        :estimate => <EstimatePanel/>
        :rules => <RulesPanel/>
      }
    </tabs.Panel>
  </aside>
}
