// The drawing tools, and the kinds of cabinet to choose from.
import icons { Icon }
import ../editing/tools { Tool }
import ../model/plan { CabinetKind }
import ../state/commands
import ../state/editor

fn icon_for(tool: Tool) -> icons.Drawing {
  match tool {
    :select => icons.mouse_pointer_2
    :wet_floor => icons.droplets
    :wet_wall => icons.waves
    :room => icons.square
    :opening => icons.door_open
    :cabinet => icons.refrigerator
  }
}

pub view Toolbox() {
  <div class="toolbox" role="group" aria-label="Tools">
    for tool in Tool.all {
      command = commands.command_for(:use(tool))
      <button
        class="ghost"
        data-tool={tool}
        aria-pressed={editor.tool == tool}
        data-tip={command.label}
        data-tip-keys={command.keys.upper_ascii()}
        on.click={commands.run(command.id)}
      >
        <Icon name={icon_for(tool)}/>
        {command.label}
      </button>
    }
  </div>
  if editor.tool == :cabinet {
    <div class="cabinet-kinds" role="group" aria-label="Kind of cabinet">
      for kind in CabinetKind.all {
        <button
          class="small"
          aria-pressed={editor.cabinet_kind == kind}
          on.click={editor.choose_cabinet(kind)}
        >
          {kind.label}
        </button>
      }
    </div>
  }
}
