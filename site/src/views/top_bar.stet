// The claim's name, and the commands for the whole of it.
import icons { Icon }
import uploads
import widgets/menus
import ../model/job { Job }
import ../state/commands
import ../state/editor
import ../state/files
import ../state/store
import ./help { Help }

pub view TopBar() {
  var is_helping = false

  <header class="top-bar">
    <h1><Icon name={icons.droplet}/><span class="label">"Repair Scope"</span></h1>
    <input
      class="claim-title"
      aria-label="Claim"
      maxlength="120"
      placeholder="Name this claim"
      value={store.saved.title}
      on.change={store.save(Job { ..store.saved, title: value.trim() })}
    />
    <button
      class="ghost icon"
      aria-label="Undo"
      data-tip="Undo"
      disabled={not store.can_undo}
      on.click={commands.run(:undo)}
    >
      <Icon name={icons.undo_2}/>
    </button>
    <button
      class="ghost icon"
      aria-label="Redo"
      data-tip="Redo"
      disabled={not store.can_redo}
      on.click={commands.run(:redo)}
    >
      <Icon name={icons.redo_2}/>
    </button>
    <button class="ghost icon" aria-label="Help" data-tip="Help" on.click={@is_helping = true}>
      <Icon name={icons.circle_help}/>
    </button>
    <uploads.FileButton
      class="ghost"
      accept=".json"
      multiple={false}
      on.files={for file in value { files.open(file) }}
    >
      <Icon name={icons.folder_open}/><span class="label">"Open"</span>
    </uploads.FileButton>
    <ClaimMenu/>
    <button class="primary" aria-label="Report" on.click={editor.show_report(true)}>
      <Icon name={icons.file_text}/><span class="label">"Report"</span>
    </button>
  </header>
  if @is_helping { <Help on.close={@is_helping = false}/> }
}

view ClaimMenu() {
  <menus.Menu class="ghost">
    view label() {
      "File"<Icon name={icons.chevron_down}/>
    }
    <menus.MenuItem on.click={files.start_blank()}>"New blank claim"</menus.MenuItem>
    <menus.MenuItem on.click={files.start_sample()}>"Load the sample house"</menus.MenuItem>
    <menus.MenuItem on.click={files.save_claim()}>"Save claim to a file"</menus.MenuItem>
    <menus.MenuItem on.click={files.save_spreadsheet()}>"Export estimate as CSV"</menus.MenuItem>
  </menus.Menu>
}
