import widgets/dialog
import widgets/shortcuts { Command }
import widgets/toasts
import widgets/tooltips
import ./desk
import ./drafts
import ./last_time
import ./screens/designing { Designing }
import ./screens/hunt { Hunt }
import ./screens/seeking { Seeking }
import ./screens/tracing { Tracing }
import ./screens/welcome { Welcome }
import ./studio

// A design is removed only when the player has said yes.
claim before studio.remove_design(_) { dialog.confirm returned true }
claim never uses desk.remove_and_save except [studio.remove_design]
claim never uses drafts.save_removal except [desk.remove_and_save, desk.save_unsaved]

// "Last time" comes only from sending the groom into the player's own design.
claim never uses last_time.remember except [studio.send_in_groom]

type Shortcut = undo | redo

const commands = [
  Command { id: Shortcut.undo, label: "Undo", keys: "mod+z" },
  Command { id: Shortcut.redo, label: "Redo", keys: "mod+shift+z" },
]

var listener = shortcuts.Listener()

fn press(key: KeyEvent) {
  if studio.screen is not :designing(_) { return }
  shortcut = @listener.press(key, commands) else return
  match shortcut {
    :undo => studio.undo_change()
    :redo => studio.redo_change()
  }
}

// On a phone, the button that changes the screen is often far below the hand.
task return_to_top {
  restart on studio.screen

  Window.scroll_to("screen")
}

view Page() {
  <main id="screen" class="screen light" tabindex="-1" on.keydown={press(event)}>
    match (studio.screen, studio.current) {
      (:tracing(name), _) => <Tracing name={name}/>
      (:designing(vine), some(design)) => <Designing design={design} first_vine={vine}/>
      (:hunting(puzzle), _) => <Hunt puzzle={puzzle} owner={:player}/>
      (:seeking(puzzle), _) => <Seeking puzzle={puzzle}/>
      (:watching(puzzle), _) => <Hunt puzzle={puzzle} owner={:someone_else}/>
      else => <Welcome/>
    }
    <dialog.ConfirmDialog/>
    <toasts.ToastList/>
    <tooltips.Tooltips/>
  </main>
}
