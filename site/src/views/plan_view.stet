// The plan, as it's worked on.
import ../editing/camera { Camera }
import ../model/faults { site }
import ../state/editor
import ../state/store
import ./plan_drawing { PlanDrawing, footprint }
import ./shapes { Box, Spotlight }

pub view PlanView() {
  <svg
    id="plan"
    class="drawing"
    role="img"
    aria-label="Floor plan"
    viewBox={Camera.fitting(store.plan).view_box()}
  >
    <Box class="grid" area={site}/>
    <PlanDrawing plan={store.plan} policy={store.policy} ledger={store.ledger}/>
    <Spotlight areas={editor.traced_parts.filter_map(it => footprint(store.plan, it))}/>
  </svg>
}
