import widgets/shortcuts { Command }
import widgets/toasts
import widgets/tooltips

import ./views/matrix_screen { MatrixScreen }
import ./views/toolbar { Toolbar }
import ./workbench

type Shortcut = undo | redo

const commands: List<Command<Shortcut>> = [
  Command { id: :undo, label: "Undo", keys: "mod+z" },
  Command { id: :redo, label: "Redo", keys: "mod+shift+z" },
  Command { id: :redo, label: "Redo", keys: "mod+y" },
]

view Page() {
  var listener = shortcuts.Listener()

  fn press(event: KeyEvent) {
    shortcut = @listener.press(event, commands) else return
    match shortcut {
      :undo => workbench.undo_change()
      :redo => workbench.redo_change()
    }
  }

  <div class="app" on.keydown={press(event)}>
    <header class="masthead">
      <img src="/amber.svg" alt="" width="44" height="44"/>
      <h1>"Amber Specimen Trait Matrix"</h1>
      <Toolbar/>
    </header>
    <main><MatrixScreen/></main>
    <toasts.ToastList/>
    <tooltips.Tooltips/>
  </div>
}
