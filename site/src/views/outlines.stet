// What's drawn over the plan while it's being edited.
import ../editing/picking { Handle }
import ../editing/reshaping { End }
import ../editing/things { Thing }
import ../model/lengths
import ../state/editor
import ../state/store
import ./shapes { Box }

pub view Outline(thing: Thing, is_refused: Bool = false) {
  area = picking.bounds(store.plan, thing) else return
  size = editor.camera.width / 55.0

  <Box class="outline" class.refused={is_refused} area={area}/>
  <text
    class="measure"
    x={area.x.middle()}
    y={F64(area.y.to) + size * 1.6}
    font-size={size}
    stroke-width={size / 3.0}
  >
    {size_of(thing)}
  </text>
}

fn size_of(thing: Thing) -> Text {
  match thing {
    :room(room) => lengths.size_text(room.box)
    :opening(opening) => lengths.text(opening.run.span.length())
    :cabinet(cabinet) => "{cabinet.width()}\" × {cabinet.depth()}\""
    :patch(patch) => match patch.wet {
      :floor(box) => lengths.size_text(box)
      :wall(wet) => "{lengths.text(wet.span.length())}, {lengths.text(wet.height)} high"
    }
  }
}

// Each is a line of no length with round ends, which stays the same size at any zoom.
pub view Handles(handles: [Handle]) {
  dots = handles.map(it => "M{it.point.x} {it.point.y}h0").join("")

  <path class="handle-rims" d={dots}/>
  <path class="handles" d={dots}/>
}

pub type Cursor = pan | draw | move | across | upright | falling | rising

pub table cursor_for(x: End, y: End) -> Cursor {
  :both    | _        => :move
  _        | :neither => :across
  :neither | _        => :upright
  :from    | :from    => :falling
  :to      | :to      => :falling
  _        | _        => :rising
}
