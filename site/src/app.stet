// Repair Scope. model/ has the rules, editing/ the gestures, wording/ the sentences, state/ the
// vars and views/ the markup.
import widgets/dialog
import widgets/shortcuts
import widgets/toasts
import widgets/tooltips
import ./state/commands
import ./state/editor
import ./views/report { Report }
import ./views/shapes { Textures }
import ./views/top_bar { TopBar }
import ./views/workspace { Workspace }

// The browser's own Print command gets the report too.
task print_the_report {
  loop {
    await Window.wait_for(["beforeprint"])
    editor.finish_typing()
    await next_draw()
    editor.show_report(true)
  }
}

view Page() {
  var listener = shortcuts.Listener()

  <div
    id="app"
    class="app"
    class.light={editor.is_reporting}
    on.keydown={
      if @listener.press(event, commands.commands) is some(chosen) { commands.run(chosen) }
    }
  >
    <Textures/>
    if editor.is_reporting {
      <Report/>
    } else {
      <TopBar/>
      <Workspace/>
    }
    <dialog.ConfirmDialog/>
    <toasts.ToastList/>
    <tooltips.Tooltips/>
  </div>
}
