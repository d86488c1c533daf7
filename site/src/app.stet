import extra/panes { Pane, Panes }
import widgets/dialog
import widgets/shortcuts
import widgets/tabs
import widgets/toasts
import widgets/tooltips
import ./state/commands
import ./state/editor { Panel }
import ./views/contents { Contents }
import ./views/estimate_panel { EstimatePanel, Totals }
import ./views/plan_view { PlanView }
import ./views/rules_panel { RulesPanel }
import ./views/shapes { Textures }
import ./views/toolbox { Toolbox }
import ./views/top_bar { TopBar }
import ./views/wall_view { WallView }

const columns = [
  Pane { label: "Drawings", least: 380 },
  Pane { label: "Estimate", size: 420, least: 360 },
]

const rows = [
  Pane { label: "Plan", least: 200 },
  Pane { label: "Walls", size: 232, least: 190, collapses: true },
]

view Page() {
  var listener = shortcuts.Listener()

  <div
    class="app"
    on.keydown={
      if @listener.press(event, commands.commands) is some(chosen) { commands.run(chosen) }
    }
  >
    <Textures/>
    <TopBar/>
    <main class="workspace">
      <div class="sidebar"><Toolbox/><Contents/></div>
      <Panes class="workspace-panes" panes={columns}>
        view pane(index) {
          if index == 0 { <Drawings/> } else { <SidePanel/> }
        }
      </Panes>
    </main>
    <dialog.ConfirmDialog/>
    <toasts.ToastList/>
    <tooltips.Tooltips/>
  </div>
}

view Drawings() {
  <Panes panes={rows} is_stacked={true}>
    view pane(index) {
      if index == 0 { <PlanView/> } else { <WallView/> }
    }
  </Panes>
}

// The totals stay in sight, so that a change to a rule shows its effect.
view SidePanel() {
  <aside class="side-panel">
    <Totals/>
    <tabs.Tabs
      id="side"
      aria-label="Estimate and rules"
      items={Panel.all}
      selected={editor.panel}
      on.select={editor.show_panel(value)}
    >
      view label(panel) { {panel.label} }
    </tabs.Tabs>
    <tabs.Panel id="side" key={editor.panel}>
      match editor.panel {
        :estimate => <EstimatePanel/>
        :rules => <RulesPanel/>
      }
    </tabs.Panel>
  </aside>
}
