// The tools tools, which float over the map.
import icons { Icon }
import ../state/commands
import ../state/history
import ../state/tools { Tool }

pub view Toolbar() {
  <div class="toolbar" role="group" aria-label="Tools">
    for tool in Tool.all {
      <button class="ghost" aria-pressed={tools.in_hand == tool} on.click={tools.choose(tool)}>
        match tool {
          :move => <Icon name={icons.hand}/>
          :street => <Icon name={icons.pencil}/>
          :blocks => <Icon name={icons.grid_3x3}/>
          :erase => <Icon name={icons.eraser}/>
          :district => <Icon name={icons.square_dashed}/>
        }
        {tool.label}
      </button>
    }
    <hr/>
    <button class="ghost" disabled={not history.can_undo} on.click={commands.undo()}>
      <Icon name={icons.undo_2}/>"Undo"
    </button>
    <button class="ghost" disabled={not history.can_redo} on.click={commands.redo()}>
      <Icon name={icons.redo_2}/>"Redo"
    </button>
  </div>
}
