import extra/panes { Pane, Panes }
import ./views/estimate_panel { EstimatePanel }
import ./views/plan_view { PlanView }
import ./views/shapes { Textures }

const columns = [
  Pane { label: "Drawings", least: 380 },
  Pane { label: "Estimate", size: 440, least: 360 },
]

view Page() {
  <div class="app">
    <Textures/>
    <main class="workspace">
      <Panes class="workspace-panes" panes={columns}>
        view pane(index) {
          if index == 0 { <PlanView/> } else { <aside class="side-panel"><EstimatePanel/></aside> }
        }
      </Panes>
    </main>
  </div>
}
