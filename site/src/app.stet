import ./views/plan_view { PlanView }
import ./views/shapes { Textures }

view Page() {
  <div class="app">
    <Textures/>
    <main><PlanView/></main>
  </div>
}
