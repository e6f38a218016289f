// A buying club's combined order, from the households' asks to their bills.
import widgets/toasts
import widgets/tooltips
import ./fill_screen { FillScreen }
import ./masthead { Masthead }

view Page() {
  <div>
    <Masthead/>
    <main class="bounds screen"><FillScreen/></main>
    <toasts.ToastList/>
    <tooltips.Tooltips/>
  </div>
}
