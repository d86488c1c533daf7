// The four walls of one room, where patches are dragged up them.
import extra/gestures
import widgets/tabs
import ../editing/drags { Drag }
import ../editing/elevation
import ../editing/picking { Handle }
import ../editing/snapping { Pointer }
import ../model/geometry { Side, rect }
import ../model/lengths
import ../model/walls { Wall }
import ../state/editor
import ../state/store
import ./outlines { Cursor, Handles, Measure, cursor_for }
import ./shapes { Spotlight }
import ./wall_drawing { WallDrawing, WallScale, shown_on }

pub view WallView() {
  <section class="wall-view" aria-label="Walls">
    if editor.wall is some(wall) {
      <WallChooser wall={wall}/>
      <tabs.Panel id="walls"><WallCanvas wall={wall}/></tabs.Panel>
    } else {
      <p class="muted">"A room's walls show here once you've drawn it."</p>
    }
  </section>
}

view WallChooser(wall: Wall) {
  <div class="wall-chooser">
    <select
      aria-label="Walls of"
      value={wall.room.id}
      on.change={editor.face_wall(value, wall.side)}
    >
      for room in store.plan.rooms { <option value={room.id}>{room.name}</option> }
    </select>
    <tabs.Tabs
      id="walls"
      aria-label="Wall"
      items={Side.all}
      selected={wall.side}
      on.select={editor.face_wall(wall.room.id, value)}
    >
      view label(side) {
        each_wall = Wall { ..wall, side }
        <svg
          class="drawing"
          aria-hidden="true"
          viewBox="-2 -2 {each_wall.run().span.length() + 4} {wall.room.ceiling + 4}"
        >
          <WallDrawing
            plan={store.plan}
            policy={store.policy}
            ledger={store.ledger}
            wall={each_wall}
          />
        </svg>
        {side.label}
      }
    </tabs.Tabs>
    <small>"Drag up the wall to wet it. With a finger, choose Wet wall first."</small>
  </div>
}

view WallCanvas(wall: Wall) {
  var pointers = gestures.Pointers.new()
  var cursor = Cursor.draw

  fn press(event: PointerEvent) {
    editor.finish_typing()
    @pointers.press(event)
    if @pointers.count() > 1 { return editor.cancel_drag() }

    // This may be a traced line's wall, which has to stay in view when the drag ends the tracing.
    editor.face_wall(wall.room.id, wall.side)
    editor.begin_drag(drag_from(wall, pointer_on(wall, event), event.touch))
  }

  fn move(event: PointerEvent) {
    pointer = pointer_on(wall, event)
    if @pointers.move(event) is not none { editor.drag_to(pointer) }
    held = editor.drag else drag_from(wall, pointer, event.touch)
    @cursor = if held is :reshape_on_wall(_, grip, _) { cursor_for(grip.x, grip.y) } else { :draw }
  }

  fn lift(event: PointerEvent) {
    if @pointers.lift(event) { tap(pointer_on(wall, event)) }
    editor.drop()
  }

  <svg
    id="wall"
    class="drawing"
    role="img"
    aria-label="{wall.room.name}, {wall.side.name} wall"
    class.scrolls={editor.tool != :wet_wall}
    data-cursor={@cursor}
    viewBox={elevation.camera_for(wall).view_box()}
    on.pointerdown={if event.button == 0 { press(event) }}
    // This comes after the press, and keeps the browser from scrolling under a drag of ours.
    on.touchstart={if editor.drag != :scroll { event.prevent_default() }}
    on.pointermove={move(event)}
    on.pointerup={lift(event)}
    on.pointercancel={
      @pointers.cancel(event)
      editor.cancel_drag()
    }
  >
    <WallDrawing plan={store.plan} policy={store.policy} ledger={store.ledger} wall={wall}/>
    <WallScale policy={store.policy} wall={wall}/>
    <Spotlight areas={shown_on(store.plan, wall, editor.traced_parts)}/>
    <HeldPatch wall={wall}/>
  </svg>
}

view HeldPatch(wall: Wall) {
  id = if store.proposal is some(thing) { thing.id() } else { editor.selected?.id() }
  (_, wet) = elevation.patches_on(store.plan, wall).first_where(it => id == it.0.id) else return
  area = elevation.drawn_area(wall, wet.area())

  <Handles
    handles={elevation.handles(wet)
      .map(it => Handle { ..it, point: elevation.to_drawing(wall, it.point) })}
  />
  <Measure
    text="Wet to {lengths.text(wet.height)}"
    x={area.x.middle()}
    y={area.y.from}
    size={F64(wall.room.ceiling) / 15.0}
    is_above={area.y.from > 12}
  />
}

fn pointer_on(wall: Wall, event: PointerEvent) -> Pointer {
  pointer = elevation.camera_for(wall).pointer(event)
  Pointer { ..pointer, point: elevation.from_drawing(wall, pointer.point) }
}

// A finger needs Wet wall in hand to add a patch, since most swipes here are meant to scroll.
fn drag_from(wall: Wall, pointer: Pointer, is_finger: Bool) -> Drag {
  if editor.tool == :wet_wall { return :soak(wall, pointer.point) }
  if elevation.grab(store.plan, wall, editor.selected?.id(), pointer) is some((patch, grip)) {
    return :reshape_on_wall(patch.id, grip, pointer.point)
  }

  if is_finger { :scroll } else { :soak(wall, pointer.point) }
}

// A click only wets the wall if that tool is in hand, so that a stray one adds nothing to a claim.
fn tap(pointer: Pointer) {
  match editor.drag {
    some(:soak(_, start)) if editor.tool == :wet_wall =>
      editor.drag_to(Pointer { ..pointer, point: start })
    some(:reshape_on_wall(id, _, _)) => editor.select(id)
    else => editor.select(none)
  }
}
