// The claim's name, and the commands for the whole of it.
import icons { Icon }
import ../model/job { Job }
import ../state/commands
import ../state/store

pub view TopBar() {
  <header class="top-bar">
    <h1><Icon name={icons.droplet}/><span class="wide-only">"Repair Scope"</span></h1>
    <input
      class="claim-title"
      aria-label="Claim"
      placeholder="Name this claim"
      value={store.saved.title}
      on.change={store.save(Job { ..store.saved, title: value.trim() })}
    />
    <button
      class="ghost icon"
      aria-label="Undo"
      data-tip="Undo"
      disabled={not store.can_undo}
      on.click={commands.run(:undo)}
    >
      <Icon name={icons.undo_2}/>
    </button>
    <button
      class="ghost icon"
      aria-label="Redo"
      data-tip="Redo"
      disabled={not store.can_redo}
      on.click={commands.run(:redo)}
    >
      <Icon name={icons.redo_2}/>
    </button>
  </header>
}
