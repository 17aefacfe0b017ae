// The choice of species, and the buttons that act on the whole study.
import icons { Icon }
import ./sharing { Sharing }
import ./species { Species, story }
import ./study { Study }
import ./workbench

pub view Toolbar() {
  <div class="toolbar">
    <div class="segmented" role="group" aria-label="Species">
      for choice in Species.all {
        <button aria-pressed={choice == workbench.species} on.click={workbench.choose(choice)}>
          {choice.label}
        </button>
      }
    </div>
    <div class="actions">
      <button
        class="icon ghost"
        aria-label="Undo"
        data-tip="Undo"
        disabled={not workbench.can_undo}
        on.click={workbench.undo_change()}
      >
        <Icon name={icons.undo_2}/>
      </button>
      <button
        class="icon ghost"
        aria-label="Redo"
        data-tip="Redo"
        disabled={not workbench.can_redo}
        on.click={workbench.redo_change()}
      >
        <Icon name={icons.redo_2}/>
      </button>
      <button
        class="ghost"
        data-tip="Go back to this species’ first numbers"
        disabled={not workbench.is_changed}
        on.click={workbench.keep(Study(workbench.species))}
      >
        "Reset"
      </button>
      <Sharing/>
    </div>
    <p class="hint">
      "{story(workbench.species)} These numbers are illustrative, so put in your own."
    </p>
  </div>
}
