import widgets/shortcuts { Command }
import widgets/toasts
import widgets/tooltips
import ./screens/designing { Designing }
import ./screens/tracing { Tracing }
import ./screens/welcome { Welcome }
import ./studio

type Shortcut = undo | redo

const commands = [
  Command { id: Shortcut.undo, label: "Undo", keys: "mod+z" },
  Command { id: Shortcut.redo, label: "Redo", keys: "mod+shift+z" },
]

var listener = shortcuts.Listener()

fn press(key: KeyEvent) {
  if studio.screen is not :designing { return }
  shortcut = @listener.press(key, commands) else return
  match shortcut {
    :undo => studio.undo_change()
    :redo => studio.redo_change()
  }
}

view Page() {
  <main class="screen light" tabindex="-1" on.keydown={press(event)}>
    match (studio.screen, studio.current) {
      (:tracing, some(design)) => <Tracing key={design.name} design={design}/>
      (:designing, some(design)) => <Designing design={design}/>
      else => <Welcome/>
    }
    <toasts.ToastList/>
    <tooltips.Tooltips/>
  </main>
}
