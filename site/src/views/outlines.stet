// What's drawn over the plan while it's being edited.
import ../editing/grips { End }
import ../editing/picking { Handle }
import ../editing/things { Thing }
import ../model/lengths
import ../state/editor
import ../state/store
import ./shapes { Box }

pub view Outline(thing: Thing, is_refused: Bool = false) {
  area = picking.bounds(store.plan, thing) else return

  <Box class="outline" class.refused={is_refused} area={area}/>
  <Measure
    text={size_of(thing)}
    x={area.x.middle()}
    y={area.y.to}
    size={editor.camera.width / 52.0}
  />
}

// A label that hangs below a point, or stands above it, clear of any handle there.
pub view Measure(text: Str, x: Int, y: Int, size: F64, is_above: Bool = false) {
  width = text.char_count() * 5 + 12

  <g
    class="measure"
    transform="translate({x} {y}) scale({size / 10.0}) translate(0 {if is_above { -24 } else { 9 }})"
  >
    <rect x={-width / 2} width={width} height="15" rx="7.5"/>
    <text y="11">{text}</text>
  </g>
}

fn size_of(thing: Thing) -> Text {
  match thing {
    :room(room) => lengths.size_text(room.box)
    :opening(opening) => lengths.text(opening.run.span.length())
    :cabinet(cabinet) => "{cabinet.width()}\" × {cabinet.depth()}\""
    :patch(patch) => match patch.wet {
      :floor(box) => lengths.size_text(box)
      :wall(wet) => "{lengths.text(wet.span.length())} long"
    }
  }
}

// Each is a line of no length with round ends, which stays the same size at any zoom.
pub view Handles(handles: [Handle]) {
  dots = handles.map(it => "M{it.point.x} {it.point.y}h0").join("")

  <path class="handle-rims" d={dots}/>
  <path class="handles" d={dots}/>
}

pub type Cursor = pan | draw | move | across | upright | falling | rising

pub table cursor_for(x: End, y: End) -> Cursor {
  :both    | _        => :move
  _        | :neither => :across
  :neither | _        => :upright
  :from    | :from    => :falling
  :to      | :to      => :falling
  _        | _        => :rising
}
