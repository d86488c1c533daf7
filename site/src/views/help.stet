// How to use the page, and its keys.
import widgets/dialog
import widgets/shortcuts
import ../state/commands

pub view Help(on.close) {
  <dialog.Dialog class="help" aria-label="How it works" on.close={on.close()}>
    <h2>"How it works"</h2>
    <ol>
      <li>
        <b>"Draw the rooms."</b>
        " Join them with openings, and mark those that have a threshold. For an L-shaped room, join two with an opening whose kind is No wall."
      </li>
      <li><b>"Place the cabinets."</b> " They turn to face away from the nearest wall."</li>
      <li><b>"Drag wet patches"</b> " over the floor, and up the walls below the plan."</li>
      <li>
        <b>"Read the estimate."</b>
        " Point at a line to see its material, or click its patch or its rule to change that."
      </li>
    </ol>
    <p class="muted">
      "Once you've chosen something on the plan or in the lists, the arrow keys move it by an inch, or by a foot with Shift. With nothing chosen they move the view, and Enter uses a tool at the cross in its middle. Your claim stays in this browser, and is sent nowhere."
    </p>
    <shortcuts.Sheet commands={commands.commands.filter(it => it.keys != "backspace")}/>
    <footer><button class="primary" on.click={on.close()}>"Close"</button></footer>
  </dialog.Dialog>
}
