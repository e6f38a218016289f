// Warns for as long as the club that's shown isn't the one that's stored.
import browser
import icons { Icon }
import ./club_storage
import ./steps
import ./whole_club { SaveCopyButton }

pub view StorageWarning() {
  <div class="warning-bar no-print" on.mount={ask_before_the_page_goes()}>
    if not club_storage.is_stored {
      <div class="bounds notice unstored">
        <Icon name={icons.triangle_alert}/>
        <p role="alert">
          <strong>"Your latest changes aren't stored, and a reload would lose them."</strong>
          " This browser's storage may be full or blocked, or another tab may have changed it."
        </p>
        <SaveCopyButton class="small"/>
      </div>
    }
  </div>
}

// The router's own way to ask would also ask at Back, which loses nothing.
fn ask_before_the_page_goes() {
  // A box saves as it's left, and that may be the first save to fail.
  window.on_beforeunload(_ => steps.leave_box())
  window.on_beforeunload(leaving => if not club_storage.is_stored { leaving.prevent_default() })
}
