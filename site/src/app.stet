import extra/panes { Pane, Panes }
import widgets/shortcuts
import widgets/toasts
import widgets/tooltips
import ./state/commands
import ./views/contents { Contents }
import ./views/estimate_panel { EstimatePanel }
import ./views/plan_view { PlanView }
import ./views/shapes { Textures }
import ./views/toolbox { Toolbox }
import ./views/top_bar { TopBar }
import ./views/wall_view { WallView }

const columns = [
  Pane { label: "Drawings", least: 380 },
  Pane { label: "Estimate", size: 420, least: 360 },
]

const rows = [
  Pane { label: "Plan", least: 200 },
  Pane { label: "Walls", size: 232, least: 190, collapses: true },
]

view Page() {
  var listener = shortcuts.Listener()

  <div
    class="app"
    on.keydown={
      if @listener.press(event, commands.commands) is some(chosen) { commands.run(chosen) }
    }
  >
    <Textures/>
    <TopBar/>
    <main class="workspace">
      <div class="sidebar"><Toolbox/><Contents/></div>
      <Panes class="workspace-panes" panes={columns}>
        view pane(index) {
          if index == 0 { <Drawings/> } else { <aside class="side-panel"><EstimatePanel/></aside> }
        }
      </Panes>
    </main>
    <toasts.ToastList/>
    <tooltips.Tooltips/>
  </div>
}

view Drawings() {
  <Panes panes={rows} is_stacked={true}>
    view pane(index) {
      if index == 0 { <PlanView/> } else { <WallView/> }
    }
  </Panes>
}
