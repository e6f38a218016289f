// A buying club's combined order, from the households' asks to their bills.
import widgets/dialog
import widgets/shortcuts
import widgets/tabs
import widgets/toasts
import widgets/tooltips
import ./accounts_screen { AccountsScreen }
import ./bills_screen { BillsScreen }
import ./delivery_screen { DeliveryScreen }
import ./fill_screen { FillScreen }
import ./masthead { Masthead }
import ./order_screen { OrderScreen }
import ./setup_screen { SetupScreen }
import ./sorting_screen { SortingScreen }
import ./state
import ./steps
import ./unreadable { UnreadableClubs }
import ./unsaved
import ./unstored { UnstoredWarning }

type Shortcut = undo | redo

const commands = [
  shortcuts.Command { id: Shortcut.undo, label: "Undo", keys: "mod+z" },
  shortcuts.Command { id: Shortcut.redo, label: "Redo", keys: "mod+shift+z" },
]

var listener = shortcuts.Listener()

fn hear(key: KeyEvent) {
  shortcut = @listener.press(key, commands) else return
  match shortcut {
    :undo => state.undo_change()
    :redo => state.redo_change()
  }
}

view Page() {
  <div on.keydown={hear(event)}>
    <Masthead/>
    <UnstoredWarning/>
    <main class="bounds">
      <tabs.Panel id="steps" class="screen">
        <UnreadableClubs/>
        match steps.current.step {
          :fill => <FillScreen/>
          :order => <OrderScreen/>
          :delivery => <DeliveryScreen/>
          :bills => <BillsScreen/>
          :sorting => <SortingScreen/>
          :accounts => <AccountsScreen/>
          :setup => <SetupScreen/>
        }
      </tabs.Panel>
    </main>
    <dialog.ConfirmDialog/>
    <toasts.ToastList/>
    <unsaved.Notices/>
    <tooltips.Tooltips/>
  </div>
}
