// The plan as it's worked on, which turns the pointer's events into drags.
import extra/gestures
import extra/zoomable/buttons
import ../editing/camera { Frame, least_width, most_width }
import ../editing/snapping { Pointer }
import ../editing/tools { Tool }
import ../model/faults { site }
import ../state/editor
import ../state/store
import ./outlines { Outline }
import ./plan_drawing { PlanDrawing, footprint }
import ./shapes { Box, Spotlight }

pub view PlanView() {
  var pointers = gestures.Pointers.new()
  var hovering: Pointer? = none
  var is_panning = false

  fn press(event: PointerEvent) {
    @pointers.press(event)

    // A second finger turns the drag into a pinch, and the middle button always pans.
    @is_panning = @pointers.count() > 1 or event.button != 0 or editor.tool == :select
    if @is_panning { return editor.cancel_drag() }
    editor.begin_drag(:draw(editor.tool, editor.cabinet_kind, editor.camera.pointer(event).point))
  }

  fn move(event: PointerEvent) {
    @hovering = if event.touch { none } else { editor.camera.pointer(event) }
    motion = @pointers.move(event) else return
    if @is_panning {
      editor.move_camera(motion, Frame.of(event))
    } else {
      editor.drag_to(editor.camera.pointer(event))
    }
  }

  fn lift(event: PointerEvent) {
    is_tap = @pointers.lift(event)
    pointer = editor.camera.pointer(event)
    if is_tap and editor.drag is some(:draw(_, _, start)) {
      editor.drag_to(Pointer { ..pointer, point: start })
    }

    editor.drop()
  }

  <div class="plan-view">
    <svg
      id="plan"
      class="drawing"
      role="img"
      aria-label="Floor plan"
      data-tool={editor.tool}
      viewBox={editor.camera.view_box()}
      on.pointerdown={if event.button != 2 { press(event) }}
      on.pointermove={move(event)}
      on.pointerup={lift(event)}
      on.pointercancel={
        @pointers.cancel(event)
        editor.cancel_drag()
      }
      on.pointerleave={@hovering = none}
      on.wheel.prevent={editor.move_camera(
        gestures.wheel(event, always_zooms: true),
        Frame.of(event),
      )}
    >
      <Box class="grid" area={site}/>
      <PlanDrawing plan={store.plan} policy={store.policy} ledger={store.ledger}/>
      <Spotlight areas={editor.traced_parts.filter_map(it => footprint(store.plan, it))}/>
      <Preview hovering={@hovering}/>
    </svg>
    <Hint/>
    <buttons.Buttons
      can_zoom_in={editor.camera.width > least_width}
      can_zoom_out={true}
      on.zoom={if value == 0.0 { editor.show_whole_plan() } else { editor.zoom(value.sqrt()) }}
    />
  </div>
}

// Outlines what's being dragged, or else what a click would place.
view Preview(hovering: Pointer?) {
  if store.proposal is some(thing) {
    <Outline thing={thing} is_refused={store.proposal_fault is not none}/>
  } else if editor.tool is :wet_wall | :opening | :cabinet and hovering is some(pointer) {
    thing =
      tools.drawn(store.plan, editor.tool, editor.cabinet_kind, pointer.point, pointer) else return
    <Outline thing={thing} is_refused={store.fault_in(thing) is not none}/>
  }
}

table hint_for(tool: Tool) -> Str {
  :select    => "Drag a patch, and the repair follows."
  :wet_floor => "Drag over the floor that's wet."
  :wet_wall  => "Drag along the wet side of a wall."
  :room      => "Drag from one corner of the room to the opposite one."
  :opening   => "Click a wall for a doorway, or drag along it for a wider opening."
  :cabinet   => "Click by a wall for each cabinet. Choose Select when you're done."
}

view Hint() {
  <p class="hint" class.refused={store.proposal_fault is not none} role="status">
    if store.proposal_fault is some(fault) {
      {fault.message}
    } else if store.plan.rooms.is_empty() and editor.tool != :room {
      "Start with a room. Choose Room, and drag one out."
    } else {
      {hint_for(editor.tool)}
    }
  </p>
}
