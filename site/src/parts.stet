// Small views that several screens use.
import icons { Icon }
import extra/data_table
import widgets/toasts
import ./rules/club { Household }
import ./steps
import ./words { initials }

// The tables have totals under them and get printed, so they always draw all their rows.
pub const one_page = data_table.Query { page_size: 1_000_000 }

// A household's name, after the mark that its units have in the cases.
pub view HouseholdName(household: Household) {
  <span class="household color-{household.color}">
    <span class="mark" aria-hidden="true" data-initials={initials(household.name)}></span>
    <span>{household.name}</span>
  </span>
}

// `children` are the screen's buttons.
pub view ScreenHeader(title: Str, about: Str, children: view()) {
  <header>
    <hgroup><h2>{title}</h2><p class="muted">{about}</p></hgroup>
    <div class="row">children()</div>
  </header>
}

pub view BackToAccounts() {
  <button class="ghost no-print" on.click={steps.go_to(:accounts)}>
    <Icon name={icons.arrow_left}/>"All accounts"
  </button>
}

pub view PrintButton(children: view()) {
  <button class="primary no-print" on.click={Window.print()}>
    <Icon name={icons.printer}/>children()
  </button>
}

pub view CopyButton(text: Str, children: view(), ...button) {
  <button on.click={copy_text(text)} ...><Icon name={icons.clipboard}/>children()</button>
}

action copy_text(text: Text) {
  queue if running

  if await Clipboard.write(text) {
    toasts.show("Copied, and ready to paste.", kind: :success)
  } else {
    toasts.show("This browser wouldn't copy it.", kind: :error)
  }
}

// What a screen shows when it has nothing yet. `children` are the buttons that would change that.
pub view Blank(message: Str, children: view()) {
  <div class="empty"><Icon name={icons.package_open}/><p>{message}</p>children()</div>
}

// One row of a `<dl class="figures">`.
pub view Figure(label: Str, children: view(), ...div) {
  <div ...><dt>{label}</dt><dd>children()</dd></div>
}
