// The plan, as it's worked on.
import ../editing/camera { Camera }
import ../model/faults { farthest }
import ../model/geometry { rect }
import ../state/store
import ./plan_drawing { PlanDrawing }
import ./shapes { Box }

const site = rect(0, 0, 0, 0).grown(farthest)

pub view PlanView() {
  <svg
    id="plan"
    class="drawing"
    role="img"
    aria-label="Floor plan"
    viewBox={Camera.fitting(store.plan).view_box()}
  >
    <Box class="grid" area={site}/>
    <PlanDrawing plan={store.plan} policy={store.policy} ledger={store.ledger}/>
  </svg>
}
