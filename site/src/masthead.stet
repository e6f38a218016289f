// The bar at the top of the page.
import icons { Icon }
import widgets/tabs
import ./editing
import ./state
import ./steps { Step }

pub view Masthead() {
  <header class="masthead">
    <div class="bounds">
      <div class="top">
        <hgroup>
          <p>"Fill the Case Together"</p>
          <h1>{state.club.name}</h1>
        </hgroup>
        <button
          class="tool icon"
          aria-label="Undo"
          data-tip="Undo"
          disabled={not editing.can_undo}
          on.click={editing.undo_change()}
        >
          <Icon name={icons.undo_2}/>
        </button>
        <button
          class="tool icon"
          aria-label="Redo"
          data-tip="Redo"
          disabled={not editing.can_redo}
          on.click={editing.redo_change()}
        >
          <Icon name={icons.redo_2}/>
        </button>
      </div>
      <tabs.Tabs
        id="steps"
        aria-label="Steps"
        items={Step.all}
        selected={steps.current.step}
        on.select={steps.go_to(value)}
      >
        view label(step) { {step.label} }
      </tabs.Tabs>
    </div>
  </header>
}
