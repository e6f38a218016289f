// A buying club's combined order, from the households' asks to their bills.
import widgets/dialog
import widgets/shortcuts
import widgets/tabs
import widgets/toasts
import widgets/tooltips
import ./accounts_screen { AccountsScreen }
import ./bills_screen { BillsScreen }
import ./cases_screen { CasesScreen }
import ./club_screen { ClubScreen }
import ./delivery_screen { DeliveryScreen }
import ./editing
import ./lost_typing
import ./masthead { Masthead }
import ./order_screen { OrderScreen }
import ./sorting_screen { SortingScreen }
import ./steps
import ./storage_warning { StorageWarning }
import ./unreadable { UnreadableClubs }

type Shortcut = undo | redo

const commands = [
  shortcuts.Command { id: Shortcut.undo, label: "Undo", keys: "mod+z" },
  shortcuts.Command { id: Shortcut.redo, label: "Redo", keys: "mod+shift+z" },
]

var listener = shortcuts.Listener()

fn hear(key: KeyEvent) {
  shortcut = @listener.press(key, commands) else return
  match shortcut {
    :undo => editing.undo_change()
    :redo => editing.redo_change()
  }
}

view Page() {
  <div on.keydown={hear(event)}>
    <Masthead/>
    <StorageWarning/>
    <main class="bounds">
      <tabs.Panel id="steps" class="screen">
        <UnreadableClubs/>
        match steps.current.step {
          :fill => <CasesScreen/>
          :order => <OrderScreen/>
          :delivery => <DeliveryScreen/>
          :bills => <BillsScreen/>
          :sorting => <SortingScreen/>
          :accounts => <AccountsScreen/>
          :setup => <ClubScreen/>
        }
      </tabs.Panel>
    </main>
    <dialog.ConfirmDialog/>
    <toasts.ToastList/>
    <lost_typing.Notices/>
    <tooltips.Tooltips/>
  </div>
}
