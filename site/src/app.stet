// A buying club's combined order, from the households' asks to their bills.
import widgets/dialog
import widgets/tabs
import widgets/toasts
import widgets/tooltips
import ./bills_screen { BillsScreen }
import ./delivery_screen { DeliveryScreen }
import ./fill_screen { FillScreen }
import ./masthead { Masthead }
import ./order_screen { OrderScreen }
import ./setup_screen { SetupScreen }
import ./sorting_screen { SortingScreen }
import ./state
import ./steps

view Page() {
  <div>
    <Masthead/>
    <main class="bounds">
      <tabs.Panel id="steps" class="screen">
        if state.is_unreadable {
          <div class="notice waiting">
            <p role="alert">
              "The club that's saved in this browser can't be read, so this is the example. If you saved a copy, open it under Club."
            </p>
          </div>
        }
        match steps.current {
          :fill => <FillScreen/>
          :order => <OrderScreen/>
          :delivery => <DeliveryScreen/>
          :bills => <BillsScreen/>
          :sorting => <SortingScreen/>
          :setup => <SetupScreen/>
        }
      </tabs.Panel>
    </main>
    <dialog.ConfirmDialog/>
    <toasts.ToastList/>
    <tooltips.Tooltips/>
  </div>
}
