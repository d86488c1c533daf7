// The claim as a document, to print or save as a PDF.
import icons { Icon }
import locale
import ../editing/camera { Camera }
import ../editing/elevation
import ../model/geometry { Side }
import ../model/rule { Rule }
import ../model/walls { Wall }
import ../state/editor
import ../state/store
import ../wording/rule_wording
import ./estimate_panel { EstimatePanel, Totals }
import ./legend { Legend }
import ./plan_drawing { PlanDrawing }
import ./wall_drawing { WallDrawing, WallScale }

pub view Report() {
  var today = locale.local_date(Clock.now())

  <main class="report-desk">
    <nav>
      <button autofocus on.click={editor.show_report(false)}>
        <Icon name={icons.arrow_left}/>"Back to the plan"
      </button>
      <button class="primary" on.click={Window.print()}>
        <Icon name={icons.printer}/>"Print or save as PDF"
      </button>
    </nav>
    <article class="report">
      <header>
        <h1>
          if store.saved.title.is_blank() { "Untitled claim" } else { {store.saved.title} }
        </h1>
        <p class="muted">
          "Water damage repair scope" if @today is some(day) { " · {locale.date(day)}" }
        </p>
      </header>
      <Totals/>
      <figure>
        <svg
          class="drawing report-plan"
          role="img"
          aria-label="Floor plan"
          viewBox={Camera.fitting(store.plan).view_box()}
        >
          <PlanDrawing plan={store.plan} policy={store.policy} ledger={store.ledger}/>
        </svg>
        <Legend/>
      </figure>
      <CutWalls/>
      <EstimatePanel/>
      <RulesApplied/>
    </article>
  </main>
}

view CutWalls() {
  <div class="report-walls">
    for room in store.plan.rooms {
      for side in Side.all.filter(
        it => not store.ledger.areas_on(:wallboard(room.id, it)).is_empty()
      ) {
        wall = Wall { room, side }
        <svg
          class="drawing"
          role="img"
          aria-label="{room.name}, {side.name} wall"
          viewBox={elevation.camera_for(wall).view_box()}
        >
          <WallDrawing plan={store.plan} policy={store.policy} ledger={store.ledger} wall={wall}/>
          <WallScale policy={store.policy} wall={wall}/>
        </svg>
      }
    }
  </div>
}

view RulesApplied() {
  applied = Rule.all.filter(rule => store.lines.all.any(it => it.heading.cause.rule == rule))

  if applied.is_empty() { return }
  <section class="rules-applied">
    <h2>"Rules applied"</h2>
    for rule in applied {
      <p><b>"{rule.code} {rule.title}."</b> " {rule_wording.describe(rule, store.policy)}"</p>
    }
    <p class="muted">
      "Quantities are net, with no waste. Material that several patches need is listed once."
    </p>
  </section>
}
