// What's drawn over the plan while it's being edited.
import ../editing/picking
import ../editing/things { Thing }
import ../model/lengths
import ../state/editor
import ../state/store
import ./shapes { Box }

pub view Outline(thing: Thing, is_refused: Bool = false) {
  area = picking.bounds(store.plan, thing) else return
  size = editor.camera.width / 55.0

  <Box class="outline" class.refused={is_refused} area={area}/>
  <text
    class="measure"
    x={area.x.middle()}
    y={F64(area.y.to) + size * 1.6}
    font-size={size}
    stroke-width={size / 3.0}
  >
    {size_of(thing)}
  </text>
}

fn size_of(thing: Thing) -> Text {
  match thing {
    :room(room) => lengths.size_text(room.box)
    :opening(opening) => lengths.text(opening.run.span.length())
    :cabinet(cabinet) => "{cabinet.width()}\" × {cabinet.depth()}\""
    :patch(patch) => match patch.wet {
      :floor(box) => lengths.size_text(box)
      :wall(wet) => "{lengths.text(wet.span.length())}, {lengths.text(wet.height)} high"
    }
  }
}
