// The plan as it's worked on, which turns the pointer's events into drags.
import extra/gestures
import extra/zoomable/buttons
import ../editing/camera { Frame, least_width }
import ../editing/drags { Drag }
import ../editing/picking
import ../editing/snapping { Pointer }
import ../editing/tools { Tool }
import ../model/faults { site }
import ../state/commands
import ../state/editor
import ../state/store
import ./outlines { Cursor, Handles, Outline, cursor_for }
import ./plan_drawing { PlanDrawing, footprint }
import ./shapes { Box, Spotlight }

pub view PlanView() {
  var pointers = gestures.Pointers.new()
  var hovering: Pointer? = none
  var is_panning = false

  fn press(event: PointerEvent) {
    editor.finish_typing()
    @pointers.press(event)

    // A second finger turns the drag into a pinch, and the middle button always pans.
    begun = if @pointers.count() == 1 and event.button == 0 {
      drag_from(editor.camera.pointer(event))
    } else {
      none
    }

    @is_panning = begun is none
    if begun is some(drag) { editor.begin_drag(drag) } else { editor.cancel_drag() }
  }

  fn move(event: PointerEvent) {
    pointer = editor.camera.pointer(event)
    @hovering = if event.touch { none } else { pointer }
    motion = @pointers.move(event) else return
    if @is_panning { editor.move_camera(motion, Frame.of(event)) } else { editor.drag_to(pointer) }
  }

  fn lift(event: PointerEvent) {
    if @pointers.lift(event) and event.button == 0 { tap(editor.camera.pointer(event)) }
    editor.drop()
  }

  <div class="plan-view">
    <svg
      id="plan"
      class="drawing"
      role="application"
      tabindex="0"
      data-cursor={cursor_at(@hovering)}
      on.keydown={commands.nudge_by_key(event)}
      on.keydown.enter={use_tool_by_key()}
      aria-label="Floor plan"
      viewBox={editor.camera.view_box()}
      on.pointerdown={if event.button != 2 { press(event) }}
      on.pointermove={move(event)}
      on.pointerup={lift(event)}
      on.pointercancel={
        @pointers.cancel(event)
        editor.cancel_drag()
      }
      on.pointerleave={@hovering = none}
      on.wheel.prevent={editor.move_camera(
        gestures.wheel(event, always_zooms: true),
        Frame.of(event),
      )}
    >
      <Box class="grid" area={site}/>
      <PlanDrawing plan={store.plan} policy={store.policy} ledger={store.ledger}/>
      <Spotlight areas={editor.traced_parts.filter_map(it => footprint(store.plan, it))}/>
      if editor.wall is some(wall) {
        <Box class="faced-wall" rx="2" area={wall.run().widened(4)}/>
      }
      <Preview hovering={@hovering}/>
      if editor.tool != :select { <Sight/> }
    </svg>
    <Hint/>
    <div class="zoom">
      <buttons.Buttons
        can_zoom_in={editor.camera.width > least_width}
        can_zoom_out={true}
        on.zoom={if value == 0.0 { editor.show_whole_plan() } else { editor.zoom(value.sqrt()) }}
      />
    </div>
  </div>
}

fn drag_from(pointer: Pointer) -> Drag? {
  if editor.tool != :select {
    return :draw(editor.tool, editor.cabinet_kind, pointer.point)
  }

  (thing, grip) = try picking.grab(store.plan, editor.selected, pointer)
  :reshape(thing.id(), grip, pointer.point)
}

fn tap(pointer: Pointer) {
  if editor.drag is some(:draw(_, _, start)) {
    editor.drag_to(Pointer { ..pointer, point: start })
  } else if editor.tool == :select {
    editor.select(picking.thing_at(store.plan, pointer.point)?.id())
  }
}

// Enter uses a tool in the middle of the view.
fn use_tool_by_key() {
  if editor.tool == :select or editor.drag is not none { return }
  pointer = editor.camera.middle()
  editor.begin_drag(:draw(editor.tool, editor.cabinet_kind, pointer.point))
  editor.drag_to(pointer)
  editor.drop()
}

// Marks that place, for as long as the keyboard is on the plan.
view Sight() {
  middle = editor.camera.middle().point

  <path
    class="sight"
    transform="translate({middle.x} {middle.y}) scale({editor.camera.width / 400.0})"
    d="M-9 0H9M0 -9V9"
  />
}

fn cursor_at(hovering: Pointer?) -> Cursor {
  if editor.tool != :select { return :draw }
  held = if editor.drag is some(drag) { drag } else { drag_from(hovering else return :pan) }
  if held is some(:reshape(_, grip, _)) { cursor_for(grip.x, grip.y) } else { :pan }
}

// Outlines what's being dragged, or else what a click would place.
view Preview(hovering: Pointer?) {
  if store.proposal is some(thing) {
    <Outline thing={thing} is_refused={store.proposal_refusal is not none}/>
  } else if editor.tool is :wet_wall | :opening | :cabinet and hovering is some(pointer) {
    thing =
      tools.drawn(store.plan, editor.tool, editor.cabinet_kind, pointer.point, pointer) else return
    <Outline thing={thing} is_refused={store.refusal_of(thing) is not none}/>
  } else if editor.selected is some(thing) {
    <Outline thing={thing}/>
    <Handles handles={picking.handles(store.plan, thing)}/>
  }
}

table hint_for(tool: Tool) -> Str {
  :select    => "Drag a patch, and the repair follows."
  :wet_floor => "Drag over the floor that's wet."
  :wet_wall  => "Drag along the wet side of a wall."
  :room      => "Drag from one corner of the room to the opposite one."
  :opening   => "Click a wall for a doorway, or drag along it for a wider opening."
  :cabinet   => "Click by a wall for each cabinet. Choose Select when you're done."
}

view Hint() {
  <p class="hint" class.refused={store.proposal_refusal is not none} role="status">
    if store.proposal_refusal is some(refusal) {
      {refusal}
    } else if store.plan.rooms.is_empty() and editor.tool != :room {
      "Start with a room. Choose Room, and drag one out."
    } else if editor.selected is not none {
      "Drag it to move it, or drag a handle to resize it."
    } else {
      {hint_for(editor.tool)}
    }
  </p>
}
