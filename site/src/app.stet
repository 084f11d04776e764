import icons { Icon }
import widgets/dialog
import widgets/shortcuts { Command }
import widgets/tabs
import widgets/toasts
import widgets/tooltips

import ./views/identify_screen { IdentifyScreen }
import ./views/key_screen { KeyScreen }
import ./views/matrix_screen { MatrixScreen }
import ./views/toolbar { Toolbar }
import ./workbench

table Screen | label: Str | icon: icons.Drawing {
  matrix     | "Matrix"   | icons.grid_3x3
  key        | "Key"      | icons.git_fork
  identify   | "Identify" | icons.microscope
}

type Shortcut = undo | redo

const commands: List<Command<Shortcut>> = [
  Command { id: :undo, label: "Undo", keys: "mod+z" },
  Command { id: :redo, label: "Redo", keys: "mod+shift+z" },
  Command { id: :redo, label: "Redo", keys: "mod+y" },
]

view Page() {
  var screen = Screen.matrix
  var listener = shortcuts.Listener()

  fn press(event: KeyEvent) {
    shortcut = @listener.press(event, commands) else return
    match shortcut {
      :undo => workbench.undo_change()
      :redo => workbench.redo_change()
    }
  }

  <div class="app" on.keydown={press(event)}>
    <header class="masthead">
      <img src="/amber.svg" alt="" width="44" height="44"/>
      <h1>"Amber Specimen Trait Matrix"</h1>
      <tabs.Tabs
        id="screens"
        class="screens"
        aria-label="Screens"
        items={Screen.all}
        selected={@screen}
        on.select={@screen = value}
      >
        view label(screen) { <Icon name={screen.icon}/>{screen.label} }
      </tabs.Tabs>
      <Toolbar/>
    </header>
    if workbench.is_unreadable {
      <p class="alert warning" role="alert">
        "What this browser had saved couldn't be read, so this is the sample."
      </p>
    }
    <main>
      <tabs.Panel id="screens">
        match @screen {
          :matrix => <MatrixScreen/>
          :key => <KeyScreen/>
          :identify => <IdentifyScreen/>
        }
      </tabs.Panel>
    </main>
    <dialog.ConfirmDialog/>
    <toasts.ToastList/>
    <tooltips.Tooltips/>
  </div>
}
