// A buying club's combined order, from the households' asks to their bills.
import widgets/tooltips
import ./fill_screen { FillScreen }
import ./state

view Page() {
  <div>
    <header class="masthead">
      <div class="bounds">
        <hgroup>
          <p>"Fill the Case Together"</p>
          <h1>{state.club.name}</h1>
        </hgroup>
      </div>
    </header>
    <main class="bounds"><FillScreen/></main>
    <tooltips.Tooltips/>
  </div>
}
